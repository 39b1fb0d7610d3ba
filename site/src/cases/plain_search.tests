// A slow and obvious search for every answer to a case. It shares no reasoning with the solver or
// the court, so that it can check them.
import ../rules/evidence { Evidence }
import ../rules/household { Household }

// Each answer is a list of the trampled plots, in order.
pub fn all_answers(evidence: Evidence) -> List<List<Int>> {
  // Deciding one household's view at a time brings its rule to bear early.
  var order = List<Int>()
  for plot in evidence.witnesses().flat_map(it => it.sees) + evidence.garden.beds() {
    if not order.has(plot) { order.push(plot) }
  }

  answers_after(evidence, [], order)
}

fn answers_after(evidence: Evidence, trampled: List<Int>, open: [Int]) -> List<List<Int>> {
  if not evidence.households.all(it => could_fit(it, trampled, open)) { return [] }
  if not could_join(trampled, open) { return [] }
  if open.first() is some(plot) {
    return answers_after(evidence, trampled, open[1..])
      + answers_after(evidence, trampled + [plot], open[1..])
  }

  garden = evidence.garden
  if trampled.has(garden.sty_gate()) == trampled.has(garden.shed_gate()) { return [] }
  [trampled.sorted()]
}

// Tries each member as the mistaken one, counting one too many and one too few.
fn could_fit(household: Household, trampled: [Int], open: [Int]) -> Bool {
  household.members.any(mistaken => [-1, 1].any(error => household.members.all(member => {
    truth = member.count + (if member.who == mistaken.who { error } else { 0 })
    missing = truth - member.sees.count(plot => trampled.has(plot))
    0 <= missing <= member.sees.count(plot => open.has(plot))
  })))
}

fn could_join(trampled: [Int], open: [Int]) -> Bool {
  var joined: List<Int> = [trampled.first() else return true]
  var left = trampled[1..] + open
  while joined.pop() is some(a) {
    beside = left.filter(b => (a % 7 - b % 7).abs() + (a / 7 - b / 7).abs() == 1)
    left.retain(b => not beside.has(b))
    joined.extend(beside)
  }

  not left.any(plot => trampled.has(plot))
}
