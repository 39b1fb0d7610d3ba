test "a mouse's Back and Forward buttons shade nothing" {
  expect shade_for(PointerEvent { button: each(3, 4) }, :trampled) is none
}

test "only the left and right buttons paint, and right, Shift or Ctrl takes the other brush" (
  button: u8,
  shift: Bool,
  ctrl: Bool,
) {
  shade = shade_for(PointerEvent { button, shift, ctrl }, :spared)
  expect (shade == :spared) == (button == 0 and not shift and not ctrl)
  expect (shade == :trampled) == (button == 2 or (button == 0 and (shift or ctrl)))
}
