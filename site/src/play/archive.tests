import time
import ../rules/samples { small_case }

fn progress(verdict: Verdict?, has_had_hint: Bool = false) -> Progress {
  Progress { notes: Notes.blank(small_case().evidence.garden), has_had_hint, verdict }
}

fn supposing() -> Progress {
  blank = progress(none)
  notebook = blank.notebook().supposing(small_case().evidence.witnesses()[0], :reliable)
  Progress { ..blank, supposition: notebook.supposition }
}

test "the first win stands, however the case is replayed" {
  var archive = Archive {}
  archive.record(:chapter(2), progress(:guilty, has_had_hint: true))
  archive.record(:chapter(2), progress(none))
  archive.record(:chapter(2), progress(:guilty))
  expect archive.files.size == 1
  expect archive.win(:chapter(2)) == Win { verdict: :guilty, has_star: false }
}

test "the oldest closed cases are forgotten, but never the casebook's" {
  var archive = Archive {}
  archive.record(:chapter(1), progress(:not_guilty))
  for number in 1..=52 { archive.record(:sitting(:petty, number), progress(:guilty)) }
  expect archive.files.size == 51 and archive.files[..2].map(it => it.id) == ["1", "petty-3"]
}

test "an open case is resumed, and after a closed one comes the first that isn't won" {
  var archive = Archive {}
  archive.record(:chapter(5), progress(none))
  expect archive.case_to_resume() == :chapter(5)
  archive.record(:chapter(1), progress(:not_guilty))
  expect archive.case_to_resume() == :chapter(2)
  for number in 1..=12 { archive.record(:chapter(number), progress(:guilty)) }
  expect archive.case_to_resume() == :sitting(:high, 1)
}

test "a case that's left half solved is still adjourned after two months of daily cases" {
  var archive = Archive {}
  archive.record(:sitting(:high, 7), progress(none))
  for day in 0..60 {
    date = time.Date { year: 2027, month: 1, day: 1 }.plus_days(day) else panic("that's a date")
    archive.record(:daily(date), progress(:guilty))
  }

  expect archive.adjourned() == [:sitting(:high, 7)]
}

type Damage = misspelled_word(u8) | lost_mark | repeated_name | replaced(Stray)
type Stray = null | number | word | list | object

// The text is still JSON afterward, but may no longer be a case's file.
fn damaged(text: Str, damage: Damage) -> Text {
  match damage {
    :misspelled_word(which) => {
      // Every other piece is a word in quotes.
      var pieces = text.split('"').list().map(it => Text(it))
      words = Set.of(List.filled_by(pieces.size / 2, at => copy pieces[2 * at + 1]))
      word = words.keys()[which % words.size]
      text.replace("\"{word}\"", "\"{word}x\"")
    }
    :lost_mark => text.replace(`["unmarked",`, "[")
    :repeated_name => text.replace(`"id":`, `"id":0,"id":`)
    :replaced(:null) => "null"
    :replaced(:number) => "7"
    :replaced(:word) => `"pig"`
    :replaced(:list) => "[{text}]"
    :replaced(:object) => "\{\}"
  }
}

test "whatever damage some files have, the others are read as they were, in order" (
  damages: [Damage?; 5],
) {
  var archive = Archive {}
  archive.record(:chapter(1), progress(:not_guilty))
  archive.record(:sitting(:high, 7), progress(none, has_had_hint: true))
  archive.record(:chapter(2), progress(:guilty, has_had_hint: true))
  archive.record(:chapter(3), progress(none))
  archive.record(:chapter(4), supposing())

  var texts = List<Text>(), sound = List<CaseFile>()
  for at, file in archive.files {
    text = json.encode(file)
    texts.push(if damages[at] is some(damage) { damaged(text, damage) } else { text })
    if texts[at] == json.encode(file) { sound.push(file) }
  }

  found = read_archive("\{\"files\":[{texts.join(",")}]\}") else Archive {}
  expect found.files.filter(it => sound.has(it)) == sound
}

test "text that isn't a list of files can't be read at all" {
  expect read_archive(each("", "nonsense", `{"files":[`, `{"files":7}`, "[]")) is none
}

test "another tab's change to a supposition stands over unsaved work" {
  (was, theirs) = each((progress(none), supposing()), (supposing(), progress(none)))
  var base = Archive {}
  base.record(:chapter(1), was)
  var ours = copy base, later = copy base
  ours.record(:chapter(1), Progress { ..was, has_had_hint: true })
  later.record(:chapter(1), theirs)
  later.restore(ours, base)
  expect later.progress_on(:chapter(1)) == Progress { ..theirs, has_had_hint: true }
}
