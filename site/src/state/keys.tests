// A page test can't send these, since its keyboard has one layout and no Caps Lock.
test "Ctrl+C copies with Caps Lock on, and on a Russian, Greek or Arabic keyboard" {
  key = each("c", "C", "\u{441}", "ψ", "ؤ")
  expect is_copy(KeyEvent { key, code: "KeyC", ctrl: true })
  expect not is_copy(KeyEvent { key, code: "KeyC" })
}

test "AltGr+C types ć, and doesn't copy" {
  expect not is_copy(KeyEvent { key: "ć", code: "KeyC", ctrl: true, alt: true })
}
