// Saving, reloading, other tabs and damaged saves.
import test_tabs { css, open_tab, wait }
import ../../cases/answers { first_answer }
import ../helpers/case_list { adjourned, choose_case, tallies_on_show }
import ../helpers/player {
  cross_examination, notes, open_case, spare, spared, suppose, trample, trample_by_key, trampled,
  win, witness,
}
import ../helpers/stored {
  archive_key, copy_saves, earlier_save, ledger_key, saved_text, work_in_other,
}

with test_tabs

test "each case keeps its own shading and marks, and the page opens on the latest" {
  tab = open_tab("/")
  trample(tab, "A1")
  tab.visit("/?case=3")
  trample(tab, "E5")
  spare(tab, "A2")
  tab.click(witness("Dot"))
  tab.click("Mistaken")

  // Only looking at a case doesn't make it the latest.
  tab.visit("/?case=1")
  expect trampled(tab) == "A1"
  tab.visit("/?case=4")
  tab.visit("/")
  expect trampled(tab) == "E5" and spared(tab) == "A2"
  expect tab.name_of(witness("Dot")) == "Dot Dimmock says 1, mistaken"
}

test "a verdict outlasts a reload, but only if the saved patch earns it" {
  tab = open_tab("/")
  trample(tab, first_answer)
  tab.click("Rest your case")
  tab.reload()
  expect tab.texts(css(".verdict")) == ["Not guilty! The trail leads to the goat shed."]

  saved = saved_text(tab, archive_key)
  tab.store(:local, archive_key, saved.replace("spared", "trampled"))
  tab.reload()
  expect tab.count(css(".verdict")) == 0 and tab.count(css(".bed-trampled")) == 15

  // The edited save isn't mistaken for another tab's work.
  trample(tab, "A1")
  tab.reload()
  expect tab.count(css(".bed-trampled")) == 14
}

// This is what the first version of the game saved, six hints into the case.
const half_solved = """
  \{"files": [\{"id": "petty-1", "progress": \{"has_had_hint": true, "notes": \{
    "shading": [
      "undecided", "trampled",  "undecided", "trampled",  "undecided", "spared", "spared",
      "trampled",  "undecided", "trampled",  "undecided", "undecided", "spared", "spared",
      "undecided", "spared",    "undecided", "undecided", "undecided", "spared", "spared",
      "undecided", "undecided", "undecided", "undecided", "undecided", "spared", "spared",
      "undecided", "undecided", "undecided", "undecided", "spared",    "spared", "spared",
      "spared",    "spared",    "spared",    "spared",    "spared",    "spared", "spared",
      "spared",    "spared",    "spared",    "spared",    "spared",    "spared", "spared"
    ],
    "marks": [
      "unmarked", "unmarked", "unmarked", "unmarked", "mistaken", "reliable", "reliable", "unmarked",
      "unmarked", "unmarked", "unmarked", "unmarked", "unmarked", "unmarked", "unmarked", "unmarked",
      "mistaken", "reliable", "unmarked", "unmarked", "unmarked", "unmarked", "unmarked", "unmarked",
      "unmarked", "unmarked", "unmarked", "unmarked", "unmarked", "unmarked", "unmarked", "unmarked"
    ]
  \}\}\}]\}
  """

// The other pins, in cases/addresses.tests, don't run the page's JavaScript as this does.
test "a generated case that was saved half solved reopens on its own garden, and can be won" {
  tab = open_tab("/")
  tab.store(:local, archive_key, half_solved)
  tab.visit("/")
  wait(1s)
  expect tab.address() == "/?case=petty-1" and trampled(tab) == "B1 D1 A2 C2"
  expect tab.texts(css(".board .count")).join(" ") == "2 2 2 3 2 2 3 0 0 3 0 1 2"
  expect tab.name_of(witness("Edith")) == "Edith Elder says 1, mistaken"

  trample(tab, "A1 C1 A3 C3 D3 A4 B4")
  tab.click("Rest your case")
  expect tab.texts(css(".verdict")) == ["Guilty! The trail leads to the sty."]
}

test "two tabs on one case keep each other's work" {
  (first, second) = (open_tab("/"), open_tab("/"))
  trample(first, "A1")
  trample(second, "B1")
  trample(first, "C1")
  first.click("Undo")
  expect trampled(first) == "A1 B1" and trampled(second) == "A1 B1" and first.is_disabled("Undo")
}

test "a tab on another case doesn't disturb this one" {
  (first, second) = (open_tab("/?case=1"), open_tab("/?case=2"))
  trample(first, "A1")
  trample(second, "B1")
  expect trampled(first) == "A1" and first.is_enabled("Undo")
  first.reload()
  expect trampled(first) == "A1"
}

test "the game can be played when storage is garbled or full" {
  tab = open_tab("/")
  tab.store(:local, archive_key, "nonsense")
  tab.reload()
  tab.set_storage_full(true)
  trample(tab, "A1 B1")
  expect trampled(tab) == "A1 B1"
}

test "a misspelled word in one case's progress costs no other case its win" {
  tab = open_tab("/")
  trample(tab, first_answer)
  tab.click("Rest your case")
  tab.visit("/?case=2")
  trample(tab, "A1")
  saved = saved_text(tab, archive_key)
  tab.store(
    :local,
    archive_key,
    saved.replace("undecided", "undecidd"),
    is_heard: each(true, false),
  )

  // A case may be opened by loading the page again, or from the list.
  if each(true, false) { tab.visit("/?case=3") } else { choose_case(tab, "Midnight") }

  trample(tab, "A1")
  tab.reload()
  expect trampled(tab) == "A1"
  tab.click("Cases")
  expect tab.texts(css(".closed"))[0].starts_with("1 of 12 cases closed.")
  expect tab.texts(css(".cases li"))[0].lower_ascii() == "the vicar’s savoys no. 1 not guilty ★"
  tab.visit("/?case=2")
  expect trampled(tab) == ""
}

test "an open case keeps its shading and its undo when storage is cleared, and is saved again" {
  tab = open_tab("/")
  trample(tab, "A1 B1")
  tab.store(:local, archive_key, each(none, some("nonsense"), some(`{"files": []}`)))
  expect trampled(tab) == "A1 B1"
  tab.click("Undo")
  tab.reload()
  expect trampled(tab) == "A1"
}

type Bed = a1 | b1 | c1

type Happening = here(Bed) | in_another_case(Bed) | storage_is(Text?) | archive_is_emptied
type Happenings = List<Happening> where it.size <= 8

fn toggled(beds: [Bed], bed: Bed) -> List<Bed> { Bed.all.filter(it => beds.has(it) != (it == bed)) }

fn name_of(bed: Bed) -> Text { bed.name.upper_ascii() }
fn names_of(beds: [Bed]) -> Text { beds.map(name_of).join(" ") }

test "only work on a case changes its garden, whatever else happens to storage" (
  happenings: Happenings,
) {
  (tab, other) = (open_tab("/?case=1"), open_tab("/?case=2"))
  trample_by_key(tab, "A1")
  var shaded: List<Bed> = [:a1]
  for happening in happenings {
    match happening {
      :here(bed) => {
        trample_by_key(tab, name_of(bed))
        shaded = toggled(shaded, bed)
      }
      :in_another_case(bed) => trample_by_key(other, name_of(bed))
      :storage_is(text) => tab.store(:local, archive_key, text)
      :archive_is_emptied => tab.store(:local, archive_key, `{"files": []}`)
    }

    expect trampled(tab) == names_of(shaded)
  }
}

test "a tab that missed another's work on its case catches up, and doesn't save over it" {
  (tab, other) = (open_tab("/"), open_tab("/", browser: "other"))
  trample_by_key(tab, "A1")
  work_in_other(tab, other, is_heard: false, () => trample_by_key(other, "B1"))
  trample_by_key(tab, "C1")
  expect trampled(tab) == "A1 B1"
  trample_by_key(tab, "C1")
  tab.reload()
  expect trampled(tab) == "A1 B1 C1"
}

type Turn = here(Bed) | heard(Bed) | unheard(Bed)
type Turns = List<Turn> where it.size <= 6

test "a move is saved just when it was made on the garden that was last saved" (turns: Turns) {
  (tab, other) = (open_tab("/"), open_tab("/", browser: "other"))
  var saved = List<Bed>(), shown = List<Bed>()
  for turn in turns {
    match turn {
      :here(bed) => {
        trample_by_key(tab, name_of(bed))
        if shown == saved { saved = toggled(saved, bed) }
      }
      :heard(bed) | :unheard(bed) => {
        work_in_other(
          tab,
          other,
          is_heard: turn is :heard(_),
          () => trample_by_key(other, name_of(bed)),
        )
        saved = toggled(saved, bed)
      }
    }

    if turn is not :unheard(_) { shown = saved }
    expect trampled(tab) == names_of(shown)
  }

  tab.reload()
  expect trampled(tab) == names_of(saved)
}

test "a first move is kept if another tab has only shaded a plot and rubbed it out" {
  (tab, other) = (open_tab("/"), open_tab("/", browser: "other"))
  for _ in 0..2 {
    work_in_other(tab, other, is_heard: false, () => trample_by_key(other, "C1"))
  }

  trample_by_key(tab, "A1")
  tab.reload()
  expect trampled(tab) == "A1"
}

test "a supposition begins a case, and another tab follows it and can withdraw it" {
  set_time_limit(120s)
  (first, second) = (open_tab("/?case=petty-1"), open_tab("/?case=petty-1"))
  wait(1s)
  suppose(first, "Ada", "reliable")
  expect adjourned(first) == ["Petty Sessions, No. 1"]
  trample(first, "A1")
  expect notes(second) == "A1 trampled in pencil, Ada reliable in pencil"
  expect cross_examination(second)[0] == "Supposing that Ada Appleby is reliable."
  second.click("Withdraw")
  for tab in [first, second] {
    expect notes(tab) == "" and tab.count(css(".supposing")) == 0 and adjourned(tab) == []
  }
}

test "a tab that missed the start or the end of a supposition drops its move, and inks nothing" {
  (tab, other) = (open_tab("/"), open_tab("/", browser: "other"))
  trample_by_key(other, "A1")
  suppose(other, "Ada", "reliable")
  copy_saves(from: other, to: tab, is_heard: false)
  trample_by_key(tab, "B1")
  expect notes(tab) == "A1 trampled, Ada reliable in pencil"

  other.click("Withdraw")
  copy_saves(from: other, to: tab, is_heard: false)
  if each(true, false) { tab.click("Keep") } else { trample_by_key(tab, "C1") }
  expect notes(tab) == "A1 trampled"
  tab.reload()
  expect notes(tab) == "A1 trampled"
}

test "damage to one case's pencil costs only that case" {
  tab = open_tab("/?case=2")
  suppose(tab, "Ada", "mistaken")
  tab.visit("/?case=1")
  trample_by_key(tab, "A1")
  suppose(tab, "Ada", "reliable")
  saved = saved_text(tab, archive_key)
  tab.store(:local, archive_key, saved.replace("reliable", "reliabel"))
  tab.reload()
  expect notes(tab) == ""
  tab.visit("/?case=2")
  expect notes(tab) == "Ada mistaken in pencil"
}

test "a win is saved under the same keys, and in the same form, as it always was" {
  tab = open_tab("/")
  win(tab, "petty-1")
  open_case(tab, "petty-2")
  trample(tab, "A2")
  expect tab.stored(:local, archive_key) == Text(earlier_save.utf8_lossy().trim())
  expect tab.stored(:local, ledger_key) == `{"on_file":{"petty-1":true},"forgotten":{}}`
}

test "if the archive is cut short, every case begins afresh, and only the tallies are left" {
  tab = open_tab("/")
  win(tab, "1")
  win(tab, "petty-1")
  open_case(tab, "2")
  trample(tab, "A1")
  expect tab.count(css(".primer")) == 0
  saved = saved_text(tab, archive_key)
  tab.store(:local, archive_key, saved.first_bytes(200))
  open_case(tab, "2")
  expect notes(tab) == "" and tab.count(css(".primer")) == 1
  tab.click("Cases")
  expect tab.texts(css(".closed"))[0].starts_with("0 of 12 cases closed.")
  expect tab.count(css(".cases .stamp")) == 0
  expect tallies_on_show(tab) == ["Petty Sessions | 1 closed, 1 with a ★"]
}
