test "a mouse's Back and Forward buttons shade nothing" {
  expect shade_for(PointerEvent { button: each(3, 4) }, :trampled) is none
}
