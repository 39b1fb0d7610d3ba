fn after(id: Str) -> Text? { (try Docket.from_id(id)).next().id() }

test "an id reads back as it was written" {
  id = each("1", "12", "petty-1", "high-999999", "2027-01-08")
  expect Docket.from_id(id).map(it => it.id()) == id
}

test "an id that names no case is refused" {
  expect Docket.from_id(each("", "0", "13", "-1", "low-3", "high-0", "high-1000000", "2027-02-30"))
    is none
}

test "there's always a next case" {
  expect after("1") == "2"
  expect after("12") == "high-1"
  expect after("petty-999999") == "petty-1"
  expect after("2027-01-08") == "assizes-270129"
}

test "a case that's said to open with a count that's too high does" {
  brief = Docket.sitting(each(Court.petty, Court.quarter), each(1..=10)).brief()
  expect brief.lesson.contains("counts more than they can see")
  expect brief.case.evidence.witnesses().count(it => it.count > it.sees.size) == 1
}

// Opening a case panics if it's badly staged, or can't be reasoned out.
test "any court's address opens a case" (court: Court, number: CaseNumber) {
  set_time_limit(120s)
  docket = Docket.sitting(court, number)
  expect Docket.from_id(docket.id()) == docket
  garden = docket.brief().case.evidence.garden
  expect garden.size == court.recipe().size and garden.beds().size == docket.bed_count()
}

test "the beds of the casebook's gardens and of a week's daily ones are counted without them" {
  set_time_limit(120s)
  docket: Docket = if each(true, false) {
    :chapter(each(1..=chapters.size))
  } else {
    :daily(time.Date { year: 2027, month: 1, day: each(4..=10) })
  }

  expect docket.bed_count() == docket.brief().case.evidence.garden.beds().size
}

test "a fresh case's epilogue goes with its verdict" {
  // The pig trampled the first of these, and the goat the second.
  expect Docket.sitting(:petty, 1).brief().epilogue
    == "The pig asks for eleven other cabbages to be taken into account."
  expect Docket.daily(time.Date { year: 2027, month: 1, day: 8 }).brief().epilogue
    == "The goat is led away, chewing the summons."
}

test "the daily cases get harder from Monday to Sunday" {
  week = List.filled_by(7, day => court_on(time.Date { year: 2027, month: 1, day: 4 + day }).name)
  expect week.join(" ") == "petty petty quarter quarter assizes assizes high"
}
