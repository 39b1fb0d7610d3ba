import ./evidence { Evidence, is_solution }
import ./plots { Patch }

// A puzzle, with what really happened. Other files can make one only by `Case.of`.
pub type Case { pub readonly evidence: Evidence, pub readonly damage: Patch }
  claim is_solution(@evidence, @damage)

pub fn Case.of(take evidence: Evidence, damage: Patch) -> Case? {
  claim (result is not none) == is_solution(evidence, damage)

  if evidence.rule_on(damage) is :overruled(_) { return none }
  Case { evidence, damage }
}
