// What becomes of work whose save has failed.
import test_tabs { BrowserTab, css, open_tab }
import ./player { first_answer, plot, trample, trampled }

with test_tabs

test "after a failed save and another tab's save, the next change saves the whole garden" {
  first = open_tab("/?case=1")
  first.set_storage_full(true)
  trample(first, "A1")
  first.set_storage_full(false)
  second = open_tab("/?case=2")
  trample(second, "B1")
  trample(first, "B1 C1 D1")
  for tab in [first, second] { tab.reload() }
  expect trampled(first) == "A1 B1 C1 D1" and trampled(second) == "B1"
}
