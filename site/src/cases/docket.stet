// Names a case, as in the page's address, and gives the story that goes with it.
import time
import ../rules/case { Case, has_one_answer }
import ../rules/sketch { bed_count_in, read_sketch }
import ./casebook { Chapter, chapters }
import ./court { Court }
import ./generator { generate }
import ./scene { tree_count }

pub const max_case_number = 999_999

pub type ChapterNumber = Int where 1 <= it <= chapters.size
pub type CaseNumber = Int where 1 <= it <= max_case_number

pub type Docket = chapter(ChapterNumber) | sitting(Court, CaseNumber) | daily(time.Date)

pub type Brief {
  pub readonly charge: Text,
  pub readonly lesson: Text,
  pub readonly epilogue: Text,
  pub readonly case: Case,
}
  claim has_one_answer(@case)

// This gives "3", "high-1234" or "2027-01-08".
pub fn Docket.id(self) -> Text {
  match self {
    :chapter(number) => "{number}"
    :sitting(court, number) => "{court.name}-{number}"
    :daily(date) => "{date}"
  }
}

pub fn Docket.from_id(id: Str) -> Docket? {
  if time.Date.parse(id) is some(date) { return :daily(date) }
  (first, some(rest)) = id.cut('-') else return :chapter(try ChapterNumber.of(try id.to_int()))
  :sitting(try Court.from_name(first), try CaseNumber.of(try rest.to_int()))
}

pub fn Docket.title(self) -> Text {
  match self {
    :chapter(number) => "{number}. {chapters[number - 1].title}"
    :sitting(court, number) => "{court.title}, No. {number}"
    :daily(date) => "The Case of {date}"
  }
}

pub fn Docket.next(self) -> Docket {
  match self {
    :chapter(number) if number < chapters.size => :chapter(number + 1)
    :chapter(_) => :sitting(:high, 1)
    :sitting(court, number) => :sitting(court, number % max_case_number + 1)
    :daily(date) => :sitting(court_on(date), seed_on(date) % max_case_number + 1)
  }
}

// This doesn't make the case, so it's quick enough to ask of each one in a list.
pub fn Docket.bed_count(self) -> Int {
  match self {
    :chapter(number) => bed_count_in(chapters[number - 1].sketch)
    :sitting(court, _) => bed_count_at(court)
    :daily(date) => bed_count_at(court_on(date))
  }
}

fn bed_count_at(court: Court) -> Int {
  size = court.recipe().size
  size * size - tree_count(size)
}

// For a case that isn't in the casebook, this can take a second or more.
pub fn Docket.brief(self) -> Brief {
  match self {
    :chapter(number) => {
      Chapter { charge, lesson, epilogue, sketch, .. } = chapters[number - 1]
      case = read_sketch(sketch) else panic("a case in the casebook breaks a rule")
      Brief { charge, lesson, epilogue, case: vetted(case) }
    }
    :sitting(court, number) => fresh_brief(court, number)
    :daily(date) => fresh_brief(court_on(date), seed_on(date))
  }
}

fn vetted(take case: Case) -> Case {
  claim has_one_answer(result)

  if not case.is_fair() { panic("this case can't be reasoned out") }
  case
}

// The daily cases get harder from Monday to Sunday.
pub fn court_on(date: time.Date) -> Court {
  match date.weekday() {
    1 | 2 => :petty
    3 | 4 => :quarter
    5 | 6 => :assizes
    else => :high
  }
}

fn seed_on(date: time.Date) -> Int { Int(date.year) * 10_000 + Int(date.month) * 100 + date.day }

const owners: [Str] = [
  "blacksmith", "postmistress", "sexton", "beekeeper", "innkeeper", "thatcher", "midwife",
]

const occasions: [Str] = [
  "during evensong",
  "on market day",
  "in the small hours",
  "while the band played",
  "between lunch and tea",
]

const sentences: [Str] = [
  "The pig is bound over to keep the peas.",
  "The pig asks for eleven other cabbages to be taken into account.",
  "The pig is sent to bed without supper, having had several.",
]

const acquittals: [Str] = [
  "The pig leaves without a stain on its character, though with plenty elsewhere.",
  "The goat says that it’s being made a scapegoat. The court agrees, and carries on.",
  "The goat is led away, chewing the summons.",
]

fn fresh_brief(court: Court, seed: Int) -> Brief {
  // Without the court in the seed, two courts with gardens of one size would share their answers.
  case = generate(court.recipe(), seed * Court.all.size + Int(court))
  endings = if case.evidence.rule_on(case.damage) == :verdict(:guilty) {
    sentences
  } else {
    acquittals
  }

  Brief {
    charge: "The {pick(owners, seed)}’s cabbages were flattened {pick(occasions, seed)}. As usual, the pig is blamed.",
    lesson: if court.recipe().cross_examinations > 0 {
      "Order! Expect to cross-examine: suppose that a witness is reliable, or mistaken, and see whether a rule breaks."
    } else {
      "Order! Plain steps will settle this one. Look for someone who counts more than they can see."
    },
    epilogue: pick(endings, seed),
    case: vetted(case),
  }
}

fn pick(choices: [Str], seed: Int) -> Text { choices[seed.floor_mod(choices.size)] }
