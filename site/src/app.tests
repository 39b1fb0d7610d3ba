// Which case an address opens.
import test_tabs { css, open_tab, wait }
import ./cases/answers { answer_to, first_answer }
import ./page_tests/helpers/player { follow_hint, trample, trampled }

with test_tabs

test "a verdict leads to the next case, which starts afresh and convicts the pig" {
  tab = open_tab("/")
  trample(tab, first_answer)
  tab.click("Rest your case")
  tab.click("Next case")
  expect tab.texts(css("h1")) == ["2. A Matter of Coleslaw"] and trampled(tab) == ""

  trample(tab, answer_to("2"))
  tab.double_click("Rest your case")
  expect tab.texts(css(".verdict")) == ["Guilty! The trail leads to the sty."]
}

test "a new case is made from its address, and can be played to a verdict" {
  set_time_limit(120s)
  tab = open_tab("/?case=assizes-7")
  expect tab.is_visible("Rounding up the witnesses…")
  wait(1s)
  expect tab.texts(css("h1")) == ["The Assizes, No. 7"] and tab.count(css(".board .witness")) == 17

  var cross_examinations = 0
  while tab.count(css(".bed-undecided")) > 0 {
    if follow_hint(tab).contains("Suppose that") { cross_examinations += 1 }
  }

  tab.click("Rest your case")
  expect cross_examinations == 2 and tab.count(css(".verdict")) == 1
}

test "a shared link opens the same garden in the page as it always has" {
  set_time_limit(120s)
  (id, verdict) = each(("2027-01-08", "Not guilty"), ("high-1", "Guilty"))
  tab = open_tab("/?case={id}")
  wait(1s)
  trample(tab, answer_to(id))
  tab.click("Rest your case")
  expect tab.texts(css(".verdict")).map(it => Text(it.cut('!').0)) == [verdict]
}

test "an address that names no case offers a way on" {
  tab = open_tab("/?case=99")
  tab.click("Go to the first one.")
  expect tab.texts(css("h1")) == ["1. The Vicar’s Savoys"]
}

test "an address with leading zeros is the same case, with the same save" {
  tab = open_tab("/?case=7")
  trample(tab, "C3")
  tab.visit("/?case=007")
  expect tab.texts(css("h1")) == ["7. Four Large Families"] and trampled(tab) == "C3"
  trample(tab, "D3")
  tab.visit("/?case=7")
  expect trampled(tab) == "C3 D3"
}
