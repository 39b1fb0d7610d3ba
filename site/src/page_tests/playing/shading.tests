// Shading plots by mouse, touch and keys.
import random
import test_tabs { css, open_tab }
import ../../rules/plots { all_plots, plot_name }
import ../helpers/player { plot, spare, spared, trample, trampled }

with test_tabs

test "a click shades a plot, and a second click rubs it out" {
  tab = open_tab("/")
  trample(tab, "B1 D2 A4 D2")
  spare(tab, "C1 A4")
  expect trampled(tab) == "B1" and spared(tab) == "C1 A4"

  tab.click("Spared")
  tab.click(plot("D4"))
  tab.right_click(plot("A1"))
  expect trampled(tab) == "A1 B1" and spared(tab) == "C1 A4 D4"
  expect tab.name_of(plot("D4")) == "D4 by the sty, spared"
}

test "the mud joins plots that share a side, and no others" {
  tab = open_tab("/")
  trample(tab, "A1 B1 B2 C3")
  expect tab.attribute(css(".mud"), "d")
    == "M50 50h0M50 50h100M150 50h0M150 50v100M150 150h0M250 250h0"
}

test "a quick drag fills a row, leaves trees and earlier work alone, and is undone at once" {
  tab = open_tab("/")
  spare(tab, "C3")
  tab.hover(plot("A3"))
  tab.pointer_down()
  tab.point_at(plot("D3"), 20.0, 20.0)
  tab.pointer_up()
  tab.hover(plot("D1"))
  expect trampled(tab) == "A3 D3" and spared(tab) == "C3"
  expect tab.attribute(css(".mud"), "d") == "M50 250h0M350 250h0"

  tab.click("Undo")
  expect trampled(tab) == "" and spared(tab) == "C3"
  tab.click("Redo")
  expect trampled(tab) == "A3 D3" and tab.is_disabled("Redo")
}

test "a second finger is ignored, and an interrupted touch ends its stroke" {
  tab = open_tab("/")
  tab.finger_down(plot("A1"), 20.0, 20.0)
  tab.finger_down(plot("A4"), 20.0, 20.0, finger: 2)
  tab.finger_move(plot("B4"), 20.0, 20.0, finger: 2)
  tab.finger_move(plot("B1"), 20.0, 20.0)
  tab.cancel_touch()
  tab.tap(plot("D1"))
  expect trampled(tab) == "A1 B1 D1"
}

test "the keys move round the garden, hop over trees and shade plots" {
  tab = open_tab("/")
  tab.focus(plot("A1"))
  for key in "up t right enter down down s right space".words() { tab.press(key) }
  expect trampled(tab) == "A1 B1 C4" and spared(tab) == "B4"
}

test "starting over can be undone" {
  tab = open_tab("/")
  expect tab.is_disabled("Start over") and tab.is_disabled("Undo")
  trample(tab, "A1 B2")
  tab.click("Start over")
  expect trampled(tab) == ""
  tab.click("Undo")
  expect trampled(tab) == "A1 B2"
}

test "a drag ends if it's undone partway, or let go outside the garden" {
  tab = open_tab("/")
  tab.hover(plot("A1"))
  tab.pointer_down()
  tab.press("ctrl+z")
  tab.point_at(plot("C1"), 20.0, 20.0)
  tab.pointer_up()
  expect trampled(tab) == ""

  tab.hover(plot("A2"))
  tab.pointer_down()
  tab.point_at(css("h1"), 5.0, 5.0)
  tab.pointer_up()
  tab.hover(plot("D2"))
  expect trampled(tab) == "A2"
}

test "a drag that goes round outside the fence doesn't shade the plots that it went round" {
  tab = open_tab("/")
  tab.hover(plot("A1"))
  tab.pointer_down()
  tab.point_at(plot("A1"), 20.0, -30.0)
  tab.point_at(plot("D1"), 20.0, -30.0)
  tab.point_at(plot("D1"), 20.0, 20.0)
  tab.pointer_up()
  expect trampled(tab) == "A1 D1"
}

test "a quick drag that overshoots the fence shades its row to the end" {
  tab = open_tab("/")
  tab.hover(plot("A1"))
  tab.pointer_down()
  tab.point_at(plot("D1"), 160.0, 20.0)
  tab.pointer_up()
  expect trampled(tab) == "A1 B1 C1 D1"
}

// The garden is four plots wide, with a tree on B3. Rows and columns -1 and 4 are outside it.
test "a drag along any rows and columns shades just the beds that it crosses" {
  set_time_limit(120s)
  tab = open_tab("/")
  width = tab.bounding_box(css(".plots")).width / 4.0
  var rng = random.new(1)
  for _ in 0..16 {
    var column: Int = rng.below(4), row: Int = rng.below(2)
    var crossed: List<(Int, Int)> = [(row, column)]
    tab.point_at(css(".plots"), (F64(column) + 0.5) * width, (F64(row) + 0.5) * width)
    tab.pointer_down()
    for leg in 0..4 {
      to = rng.below(6) - 1
      (to_row, to_column) = if leg % 2 == 0 { (to, column) } else { (row, to) }
      while (row, column) != (to_row, to_column) {
        row += (to_row - row).clamp(-1, 1)
        column += (to_column - column).clamp(-1, 1)
        crossed.push((row, column))
      }

      tab.point_at(css(".plots"), (F64(column) + 0.5) * width, (F64(row) + 0.5) * width)
    }

    tab.pointer_up()
    beds = all_plots.filter(it => it / 7 < 4 and it % 7 < 4 and plot_name(it) != "B3")
    expect trampled(tab)
      == beds.filter(it => crossed.has((it / 7, it % 7))).map(plot_name).join(" ")
    tab.click("Start over")
  }
}
