// What becomes of work whose save has failed.
import test_tabs { css, open_tab }
import ../../cases/answers { first_answer }
import ../helpers/case_list { choose_case, stamps }
import ../helpers/player { notes, suppose, trample, trample_by_key, trampled }
import ../helpers/stored { failure_notice, work_in_other }

with test_tabs

test "after a failed save and another tab's save, the next change saves the whole garden" {
  first = open_tab("/?case=1")
  first.set_storage_full(true)
  trample(first, "A1")
  first.set_storage_full(false)
  second = open_tab("/?case=2")
  trample(second, "B1")
  trample(first, "B1 C1 D1")
  for tab in [first, second] { tab.reload() }
  expect trampled(first) == "A1 B1 C1 D1" and trampled(second) == "B1"
}

test "in any order of failed saves and another tab's, both cases end up with all their work" {
  (tab, other) = (open_tab("/?case=1"), open_tab("/?case=2", browser: "other"))
  var here = List<Text>(), there = List<Text>()
  for name in ["A1", "B1", "C1"] {
    turn = each("fails", "saves", "heard", "unheard")
    tab.set_storage_full(turn == "fails")
    if turn is "fails" | "saves" {
      trample_by_key(tab, name)
      here.push(name)
    } else {
      work_in_other(tab, other, is_heard: turn == "heard", () => trample_by_key(other, name))
      there.push(name)
    }

    expect trampled(tab) == here.join(" ")
  }

  tab.set_storage_full(false)
  trample_by_key(tab, "D1")
  tab.reload()
  expect trampled(tab) == (here + ["D1"]).join(" ")
  tab.visit("/?case=2")
  expect trampled(tab) == there.join(" ")
}

test "a win that wasn't saved goes in with the next change, though that's to another case" {
  (tab, other) = (open_tab("/?case=1"), open_tab("/?case=2", browser: "other"))
  tab.set_storage_full(true)
  trample_by_key(tab, first_answer)
  tab.click("Rest your case")
  choose_case(tab, "Midnight")
  work_in_other(tab, other, is_heard: each(true, false), () => trample_by_key(other, "B1"))
  trample_by_key(tab, "A1")
  expect tab.is_visible(failure_notice)

  tab.set_storage_full(false)
  trample_by_key(tab, "C1")
  expect not tab.is_visible(failure_notice)
  tab.reload()
  expect trampled(tab) == "A1 C1" and stamps(tab) == ["not guilty ★"]
  tab.visit("/?case=2")
  expect trampled(tab) == "B1"
}

test "work that wasn't saved gives way to another tab's on the same case, but its hint counts" {
  (tab, other) = (open_tab("/"), open_tab("/", browser: "other"))
  tab.set_storage_full(true)
  trample_by_key(tab, "A1")
  tab.press("h")
  tab.set_storage_full(each(false, true))
  is_heard = each(true, false)
  work_in_other(tab, other, is_heard, () => trample_by_key(other, "C1"))

  // A tab that has missed the other's work drops one move.
  if not is_heard { trample_by_key(tab, "B1") }
  expect trampled(tab) == "C1"
  tab.set_storage_full(false)
  trample_by_key(tab, "C2")
  tab.reload()
  expect trampled(tab) == "C1 C2"
  trample_by_key(tab, "D2 C3 D3 C4")
  tab.click("Rest your case")
  expect stamps(tab) == ["not guilty"]
}

test "a hint that wasn't saved costs the star of a win in another tab" {
  (tab, other) = (open_tab("/"), open_tab("/"))
  trample_by_key(other, first_answer)
  tab.set_storage_full(true)
  tab.press("h")
  tab.set_storage_full(false)
  other.click("Rest your case")
  other.reload()
  expect stamps(other) == ["not guilty"]
}

test "a tab that has missed work on its case catches up with it, though storage is full" {
  (tab, other) = (open_tab("/"), open_tab("/", browser: "other"))
  work_in_other(tab, other, is_heard: false, () => trample_by_key(other, "C1"))
  tab.set_storage_full(true)
  trample_by_key(tab, "A1 C2")
  tab.set_storage_full(false)
  trample_by_key(tab, "C3")
  tab.reload()
  expect trampled(tab) == "C1 C2 C3"
}

test "two tabs whose saves have both failed each save their own case, and keep the other's" {
  (first, second) = (open_tab("/?case=1"), open_tab("/?case=2"))
  for tab in [first, second] { tab.set_storage_full(true) }
  for tab in [first, second] { trample_by_key(tab, "A1") }
  for tab in [first, second] { tab.set_storage_full(false) }
  trample_by_key(first, "B1")
  trample_by_key(second, "C1")
  for tab in [first, second] { tab.reload() }
  expect trampled(first) == "A1 B1" and trampled(second) == "A1 C1"
}

test "a supposition that wasn't saved goes in with the next change, still in pencil" {
  (tab, other) = (open_tab("/?case=1"), open_tab("/?case=2", browser: "other"))
  trample_by_key(tab, "C1")
  tab.set_storage_full(true)
  suppose(tab, "Ada", "reliable")
  trample_by_key(tab, "A2")
  expect tab.is_visible(failure_notice)
  tab.set_storage_full(false)
  work_in_other(tab, other, is_heard: each(true, false), () => suppose(other, "Ada", "mistaken"))
  trample_by_key(tab, "B2")
  tab.reload()
  expect notes(tab)
    == "C1 trampled, A2 trampled in pencil, B2 trampled in pencil, Ada reliable in pencil"
  tab.visit("/?case=2")
  expect notes(tab) == "Ada mistaken in pencil"
}

test "a Keep that wasn't saved gives way to another tab's pencil on the same case" {
  (tab, other) = (open_tab("/"), open_tab("/", browser: "other"))
  suppose(tab, "Ada", "reliable")
  tab.set_storage_full(true)
  tab.click("Keep")
  tab.set_storage_full(false)
  is_heard = each(true, false)
  work_in_other(tab, other, is_heard, () => trample_by_key(other, "C2"))

  // A tab that has missed the other's work drops one move.
  if not is_heard { trample_by_key(tab, "B1") }
  expect notes(tab) == "C2 trampled in pencil, Ada reliable in pencil"
  tab.click("Withdraw")
  tab.reload()
  expect notes(tab) == ""
}

test "a dismissed notice stays away through further shading, and comes back with the verdict" {
  tab = open_tab("/")
  tab.set_storage_full(true)
  trample(tab, "C1")
  expect tab.is_visible(failure_notice)
  tab.click("Dismiss")
  for name in "C2 D2 C3 D3 C4".words() {
    trample(tab, name)
    expect not tab.is_visible(failure_notice)
  }

  tab.click("Rest your case")
  expect tab.is_visible(failure_notice) and tab.count(css(".verdict")) == 1
}

test "a reload loses what wasn't saved, even a hint" {
  tab = open_tab("/")
  trample(tab, "C1")
  tab.set_storage_full(true)
  tab.click("Ask for a hint")
  trample(tab, "C2")
  tab.set_storage_full(false)
  tab.reload()
  expect trampled(tab) == "C1"
  trample(tab, "C2 D2 C3 D3 C4")
  tab.click("Rest your case")
  expect stamps(tab) == ["not guilty ★"]
}
