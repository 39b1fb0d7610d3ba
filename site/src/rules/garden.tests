import ./plots { plot_name }

// The tree is on C2.
const orchard = Garden {
  size: 4,
  trees: [9],
  sty: Spot { column: -1, row: 2 },
  shed: Spot { column: 3, row: 4 },
}

fn seen(column: Int, row: Int, gaze: Gaze) -> Text {
  orchard.seen_from(Spot { column, row }, gaze).map(plot_name).join(" ")
}

test "a witness sees along a row, a column or a diagonal to the far fence" {
  expect seen(-1, 0, :along(:east)) == "A1 B1 C1 D1"
  expect seen(1, 4, :along(:north)) == "B4 B3 B2 B1"
  expect seen(-1, -1, :along(:southeast)) == "A1 B2 C3 D4"
  expect seen(4, 1, :along(:southwest)) == "D3 C4"
  expect seen(4, 1, :along(:east)) == ""
}

test "a tree hides what's behind it" {
  expect seen(-1, 1, :along(:east)) == "A2 B2"
  expect seen(4, -1, :along(:southwest)) == "D1"
}

test "a lantern lights three plots across and two deep" {
  expect seen(1, 4, :lantern) == "A3 B3 C3 A4 B4 C4"
  expect seen(4, 1, :lantern) == "C1 D1 D2 C3 D3"
  expect seen(0, -1, :lantern) == "A1 B1 A2 B2"
}

test "each gate opens onto the plot beside its building" {
  expect plot_name(orchard.sty_gate()) == "A3"
  expect plot_name(orchard.shed_gate()) == "D4"
}

test "only the beds are left to decide" {
  expect orchard.blank_shading().count(shade => shade == :undecided) == 15
}
