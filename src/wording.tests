test "a detour's amounts read back, and none has a minus sign" {
  (days, fuel) = (each(-2..=2), each(-60, 0, 60))
  var sign = 1, amounts = List<Int>()
  text = detour(days, fuel).lower_ascii()
  for word in text.words() {
    if word == "adds" { sign = 1 }
    if word == "saves" { sign = -1 }
    if word.to_int() is some(amount) { amounts.push(sign * amount) }
  }

  expect not text.contains("-")
  if days > 0 or fuel > 0 { expect amounts == [days, fuel] } else { expect amounts.is_empty() }
}
