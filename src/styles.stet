// Each color means one thing, wherever it's used.
import extra/tui { Run, Style }

pub const plain = Style {}
pub const strong = Style { bold: true }
pub const muted = Style { dim: true }
pub const key = Style { color: :cyan, bold: true }
pub const good = Style { color: :green, bold: true }
pub const bad = Style { color: :red, bold: true }
pub const fuel = Style { color: :yellow }
pub const freight = Style { color: :magenta }
pub const weather = Style { color: :blue, bold: true }
pub const here = Style { bold: true, reverse: true }

pub fn styled(text: Str, style: Style = plain) -> Run { Run { text, style } }
