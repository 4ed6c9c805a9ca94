// What the screen shows, and what each key does.
import extra/term_ui as ui
import ./strips { Strip }

pub fn show() {
  for strip in Strip.all.reversed() { ui.label("{strip.title.pad_end(13)}{strip.limit} lb") }
  if ui.is_pressed(:char('q'), help: "quit") { ui.quit() }
  ui.key_help()
}
