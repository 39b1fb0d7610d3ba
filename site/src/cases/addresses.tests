// A generated case is made again from its id whenever it's opened, so these tests pin what each id
// gives. If one fails, a change to the generator, the solver or Stet's random numbers has given
// shared links and saved games another garden. Don't update the pins: keep these ids as they were,
// and give the new cases new ones.
import codec
import sha256
import ../rules/case { Case }
import ../rules/plots { Spot }
import ../rules/witness { max_members }
import ./court { Court }
import ./docket { Docket }

fn case_at(id: Str) -> Case {
  (Docket.from_id(id) else panic("there's no such case")).brief().case
}

// Draws a case as the casebook does.
fn sketch_of(case: Case) -> Text {
  width = case.evidence.garden.size + 2
  rows = List.filled_by(width, row => {
    signs =
      List.filled_by(width, column => sign_at(case, Spot { column: column - 1, row: row - 1 }))
    Text(signs.map(it => it + " ".repeat(5 - it.char_count())).join("").trim())
  })

  rows.join("\n")
}

fn sign_at(case: Case, spot: Spot) -> Text {
  garden = case.evidence.garden
  if spot == garden.sty { return "sty" }
  if spot == garden.shed { return "shed" }
  if garden.plot_at(spot) is some(plot) {
    return if garden.trees.has(plot) { "T" } else if case.damage[plot] { "#" } else { "." }
  }

  witness = case.evidence.witnesses().first_where(it => it.post == spot) else return "-"
  symbol = if witness.gaze is :along(heading) { heading.arrow } else { "*" }
  "{Char("ABCDEFGH"[witness.who / max_members])}{witness.count}{symbol}"
}

// Marks are saved by each witness's number, so that's pinned along with the sketch.
fn fingerprint(ids: [Text]) -> Text {
  var hash = sha256.Sha256()
  for id in ids {
    case = case_at(id)
    hash.add(sketch_of(case))
    for it in case.evidence.witnesses() { hash.add("\n{it.who} {it.post.column} {it.post.row}") }
  }

  codec.hex(hash.digest()[..6])
}

test "a court's address opens the garden that it always has" {
  expect sketch_of(case_at("petty-1")) == """
    -    C3↘  A2↘  -    A2↓  B3↙  -
    sty  #    #    #    #    .    -
    -    #    .    #    .    .    E1←
    B2↗  #    T    #    #    .    A2←
    B2→  #    #    .    .    .    C0↖
    -    .    .    .    .    T    D3↖
    E2↗  D0↗  -    -    shed C0↖  -
    """
}

test "a day's address opens the garden that it always has" {
  expect sketch_of(case_at("2027-01-08")) == """
    -    -    A3↘  D0↘  C2↙  -    A1↙  -
    F5↘  T    .    #    .    .    .    F1←
    sty  .    .    #    .    .    .    B2↙
    -    #    #    #    .    #    .    -
    -    #    T    #    .    #    #    C3←
    E2→  .    .    #    #    #    T    D6*
    B0*  .    .    T    #    #    #    E3←
    C0↗  D2↑  -    E3↗  shed B5↑  A2*  -
    """
}

// A small change to the solver alters only a few cases, so many are pinned.
test "each court's first thirty addresses, and its last, keep their cases" {
  set_time_limit(120s)
  court = Court.all[each(0..Court.all.size)]
  ids = List.filled_by(30, at => "{court.name}-{at + 1}") + ["{court.name}-999999"]
  expect fingerprint(ids) == match court {
    :petty => "a5ad859a703b"
    :quarter => "de07248ac6b9"
    :assizes => "a56d9df645f9"
    :high => "0f58ff5f8682"
  }
}

test "a month's addresses, and the calendar's odd days, keep their cases" {
  set_time_limit(120s)
  expect fingerprint(List.filled_by(31, at => "2027-01-{(at + 1).zero_pad(2)}")) == "3eae861f3025"
  expect fingerprint(["2027-12-31", "2028-02-29", "0000-01-01", "9999-12-31"]) == "c429765eabb8"
}

test "the casebook's addresses keep their cases" {
  expect fingerprint(List.filled_by(12, at => "{at + 1}")) == "59c77a350b5b"
}
