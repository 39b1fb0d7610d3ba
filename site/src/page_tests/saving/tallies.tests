// The tallies on the entries under "Fresh cases".
import clock { FakeClock }
import json
import test_tabs { BrowserTab, css, open_tab, wait }
import ../../cases/answers { answer_to }
import ../../play/archive { Archive, CaseFile }
import ../helpers/case_list { tallies, tallies_on_show }
import ../helpers/player { open_case, rest_on, trample, trample_by_key, trampled, win }
import ../helpers/screens { small_phone }
import ../helpers/stored {
  archive_key, earlier_save, failure_notice, ledger_key, saved_archive, saved_text, work_in_other,
}

with test_tabs

test "a court has no tally until a case is won there, and the top line doesn't count it" {
  tab = open_tab("/")
  expect tallies(tab) == []
  win(tab, "petty-1")
  tab.click("Cases")
  expect tallies_on_show(tab) == ["Petty Sessions | 1 closed, 1 with a ★"]
  expect tab.texts(css(".closed"))[0].starts_with("0 of 12 cases closed.")
  expect tab.name_of(css(".cases a:has(.tally)"))
    == "Petty Sessions 5 × 5, by plain steps 1 closed, 1 with a ★"
}

test "each court counts its own wins and stars, and they outlast a reload" {
  set_time_limit(120s)
  tab = open_tab("/")
  win(tab, "petty-1")
  win(tab, "petty-2", with_hint: true)
  win(tab, "quarter-1", with_hint: true)
  for _ in 0..2 {
    expect tallies(tab) == ["Petty Sessions | 2 closed, 1 with a ★", "Quarter Sessions | 1 closed"]
    tab.reload()
    wait(1s)
  }
}

fn win_two_daily_cases(tab: BrowserTab) {
  win(tab, "2027-01-04")
  win(tab, "2027-01-05", with_hint: true)
}

test "the daily cases of other dates count on today's, and toward no court" {
  tab = open_tab("/")
  win_two_daily_cases(tab)
  expect tallies(tab) == ["Today’s case | Daily cases: 2 closed, 1 with a ★"]
}

const noon_on_january_5 = 1_799_150_400_000

test "on a phone, the whole tally is below its summary, and clear of the stamp"
    with Clock = FakeClock { ms: noon_on_january_5 } {
  set_time_limit(120s)
  tab = small_phone.open("1")
  win_two_daily_cases(tab)
  tab.click("Cases")
  expect tallies_on_show(tab) == ["Today’s case | Daily cases: 2 closed, 1 with a ★"]

  today = "a[href='?case=2027-01-05']"
  tab.focus(css(today))
  (entry, line) = (tab.bounding_box(css(today)), tab.bounding_box(css(".tally")))
  summary = tab.bounding_box(css("{today} b + small"))
  expect line.y >= summary.y + summary.height
  expect not line.overlaps(tab.bounding_box(css("{today} .stamp")))
  expect line.y + line.height <= min(entry.y + entry.height, 740.0)
  expect line.x >= entry.x and line.x + line.width <= min(entry.x + entry.width, 360.0)
  expect not tab.overflows_horizontally(css(".tally"))
}

test "neither a casebook win nor an overruled case is in a tally" {
  tab = open_tab("/")
  win(tab, "1")
  open_case(tab, "petty-1")
  trample(tab, "A1")
  tab.click("Rest your case")
  tab.click("Cases")
  expect tab.texts(css(".closed"))[0].starts_with("1 of 12 cases closed.")
  expect tab.texts(css(".adjourned b")) == ["Petty Sessions, No. 1"] and tallies_on_show(tab) == []
}

test "an open list shows a win in another tab" {
  (tab, other) = (open_tab("/"), open_tab("/"))
  tab.click("Cases")
  win(other, "quarter-1")
  expect tallies_on_show(tab) == ["Quarter Sessions | 1 closed, 1 with a ★"]
}

test "a save from before there were tallies opens as it was, and its win counts" {
  tab = open_tab("/")
  tab.store(:local, archive_key, earlier_save.utf8_lossy())
  open_case(tab, "petty-2")
  expect tallies(tab) == ["Petty Sessions | 1 closed, 1 with a ★"] and trampled(tab) == "A2"
  rest_on(tab, "D2 A3 C3 D3 A4 C4 D4 A5 B5 C5")
  expect tallies(tab) == ["Petty Sessions | 2 closed, 2 with a ★"]
}

test "a case that's started over still counts, and winning it again changes nothing" {
  tab = open_tab("/")
  with_hint = each(true, false)
  line = if with_hint { "1 closed" } else { "1 closed, 1 with a ★" }
  win(tab, "petty-1", with_hint: with_hint)
  tab.click("Start over")
  expect tallies(tab) == ["Petty Sessions | {line}"]
  win(tab, "petty-1", with_hint: not with_hint)
  expect tallies(tab) == ["Petty Sessions | {line}"]
}

// An earlier save with all the closed cases that it could hold, and a star for each. The oldest is
// petty-1, and the others are the High Court's.
fn full_save() -> Text {
  first = json.decode<Archive>(earlier_save).files[0]
  others = List.filled_by(49, at => CaseFile { ..first, id: "high-{at + 1}" })
  json.encode(Archive { files: [first] + others })
}

const high_court = "The High Court | 49 closed, 49 with a ★"

test "a win still counts once its case is forgotten, and just once if it's won again" {
  set_time_limit(120s)
  tab = open_tab("/")
  tab.store(:local, archive_key, full_save())
  win(tab, "petty-2", with_hint: true)
  expect saved_archive(tab).files.all(it => it.id != "petty-1")
  expect tallies(tab) == ["Petty Sessions | 2 closed, 1 with a ★", high_court]

  win(tab, "petty-1", with_hint: true)
  tab.visit("/?case=1")
  expect tallies(tab) == ["Petty Sessions | 2 closed, 1 with a ★", high_court]
}

test "an earlier save's oldest win counts, though the first move since then forgets its case" {
  (tab, other) = (open_tab("/"), open_tab("/?case=petty-2", browser: "other"))
  wait(1s)
  trample_by_key(other, answer_to("petty-2"))
  shaded = saved_archive(other).files
  tab.store(:local, archive_key, json.encode(Archive {
    files: json.decode<Archive>(full_save()).files + shaded,
  }))

  open_case(tab, "petty-2")
  rest_on(tab, "")
  tab.visit("/?case=1")
  expect saved_archive(tab).files.all(it => it.id != "petty-1")
  expect tallies(tab) == ["Petty Sessions | 2 closed, 2 with a ★", high_court]
}

// An older page writes only the archive. This one has won high-50, and so forgotten petty-1.
test "a tab that's still running an older page adds its wins, and takes none away" {
  tab = open_tab("/?case=1")
  tab.store(:local, archive_key, full_save())
  trample_by_key(tab, "A1")
  tab.store(
    :local,
    archive_key,
    full_save().replace("petty-1", "high-50"),
    is_heard: each(true, false),
  )
  trample_by_key(tab, "B1")
  tab.reload()
  expect tallies(tab)
    == ["Petty Sessions | 1 closed, 1 with a ★", "The High Court | 50 closed, 50 with a ★"]
}

test "wins whose saves failed are saved at the next change, beside another tab's" {
  set_time_limit(120s)
  (tab, other) = (open_tab("/"), open_tab("/", browser: "other"))
  tab.store(:local, archive_key, full_save())
  open_case(tab, "petty-2")
  tab.set_storage_full(true)
  rest_on(tab, answer_to("petty-2"))
  expect tallies(tab) == ["Petty Sessions | 2 closed, 2 with a ★", high_court]

  tab.set_storage_full(each(true, false))
  work_in_other(tab, other, is_heard: each(true, false), () => win(other, "quarter-1"))
  tab.set_storage_full(false)
  tab.click("Start over")
  expect not tab.is_visible(failure_notice)

  // With the archive gone, only the ledger can tell.
  tab.store(:local, archive_key, none)
  tab.visit("/?case=1")
  expect tallies(tab) == [
    "Petty Sessions | 2 closed, 2 with a ★",
    "Quarter Sessions | 1 closed, 1 with a ★",
    high_court,
  ]
}

test "an open list shows a win in another tab, though its own tab's saves have failed" {
  set_time_limit(120s)
  (tab, other) = (open_tab("/?case=petty-1"), open_tab("/", browser: "other"))
  wait(1s)
  tab.set_storage_full(true)
  rest_on(tab, answer_to("petty-1"))
  tab.click("Cases")
  work_in_other(tab, other, is_heard: true, () => win(other, "petty-2"))
  expect tallies_on_show(tab) == ["Petty Sessions | 2 closed, 2 with a ★"]
}

test "a hint that wasn't saved takes the star of another tab's win out of the tally too" {
  set_time_limit(120s)
  (tab, other) = (open_tab("/?case=petty-1"), open_tab("/", browser: "other"))
  wait(1s)
  tab.set_storage_full(true)
  tab.press("h")
  tab.set_storage_full(false)
  is_heard = each(true, false)
  work_in_other(tab, other, is_heard, () => win(other, "petty-1"))
  if not is_heard { trample_by_key(tab, "A1") }
  expect tallies(tab) == ["Petty Sessions | 1 closed"]
  tab.store(:local, archive_key, none)
  tab.visit("/?case=1")
  expect tallies(tab) == ["Petty Sessions | 1 closed"]
}

test "damage to the archive or to the ledger costs no win that the other has" {
  tab = open_tab("/")
  win(tab, "petty-1")
  name = each(archive_key, ledger_key)
  saved = saved_text(tab, name)
  tab.store(:local, name, each(saved.replace("true", "7"), Text("nonsense")))
  tab.visit("/?case=1")
  trample_by_key(tab, "A1")
  tab.reload()
  expect tallies(tab) == ["Petty Sessions | 1 closed, 1 with a ★"]
}

test "one damaged win in the ledger costs no other" {
  tab = open_tab("/?case=1")
  tab.store(
    :local,
    ledger_key,
    `{"on_file":{"high-1":"ture"},"forgotten":{"petty-1":true,"petty-2":7}}`,
  )
  win(tab, "quarter-1", with_hint: true)
  tab.visit("/?case=1")
  expect tallies(tab) == ["Petty Sessions | 1 closed, 1 with a ★", "Quarter Sessions | 1 closed"]
}

test "clearing storage clears the tallies" {
  tab = open_tab("/")
  win(tab, "petty-1")
  tab.visit("/?case=1")
  for name in [archive_key, ledger_key] { tab.store(:local, name, none) }
  trample_by_key(tab, "A1")
  expect tallies(tab) == []
}
