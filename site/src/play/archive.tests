import time
import ../rules/samples { small_case }

fn progress(verdict: Verdict?, has_had_hint: Bool = false) -> Progress {
  Progress { notes: Notes.blank(small_case().evidence.garden), has_had_hint, verdict }
}

test "the first win stands, however the case is replayed" {
  var archive = Archive {}
  archive.record(:chapter(2), progress(:guilty, has_had_hint: true))
  archive.record(:chapter(2), progress(none))
  archive.record(:chapter(2), progress(:guilty))
  expect archive.files.size == 1
  expect archive.win(:chapter(2)) == Win { verdict: :guilty, was_unaided: false }
}

test "the oldest closed cases are forgotten, but never the casebook's" {
  var archive = Archive {}
  archive.record(:chapter(1), progress(:not_guilty))
  for number in 1..=52 { archive.record(:sitting(:petty, number), progress(:guilty)) }
  expect archive.files.size == 51 and archive.files[..2].map(it => it.id) == ["1", "petty-3"]
}

test "an open case is resumed, and after a closed one comes the first that isn't won" {
  var archive = Archive {}
  archive.record(:chapter(5), progress(none))
  expect archive.case_to_resume() == :chapter(5)
  archive.record(:chapter(1), progress(:not_guilty))
  expect archive.case_to_resume() == :chapter(2)
  for number in 1..=12 { archive.record(:chapter(number), progress(:guilty)) }
  expect archive.case_to_resume() == :sitting(:high, 1)
}

test "a case that's left half solved is still adjourned after two months of daily cases" {
  var archive = Archive {}
  archive.record(:sitting(:high, 7), progress(none))
  for day in 0..60 {
    date = time.Date { year: 2027, month: 1, day: 1 }.plus_days(day) else panic("that's a date")
    archive.record(:daily(date), progress(:guilty))
  }

  expect archive.adjourned() == [:sitting(:high, 7)]
}
