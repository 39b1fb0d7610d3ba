// What the judge says.
import ../rules/evidence { Evidence, Objection, Verdict }
import ../rules/plots { Patch, plot_name }
import ./village { first_name, full_name, kin_of }

pub fn explain_objection(objection: Objection) -> Text {
  match objection {
    :testimony(_, :off_by_more(witness)) => "{full_name(witness)} would be off by more than one."
    :testimony(_, :two_mistakes(first, second)) =>
      "{first_name(first)} and {full_name(second)} can’t both have miscounted."
    :testimony(household, :no_mistake) =>
      "One of the {kin_of(household.members[0])} miscounted, yet they’d all be right."
    :split(first, second) =>
      "The damage is one patch, yet {plot_name(first)} is cut off from {plot_name(second)}."
    :both_gates => "The patch can’t reach both the sty and the shed."
    :no_gate => "The patch has to reach the sty or the shed."
  }
}

pub table verdict_name(verdict: Verdict) -> Str {
  :guilty     => "Guilty"
  :not_guilty => "Not guilty"
}

pub fn announce(verdict: Verdict) -> Text {
  "{verdict_name(verdict)}! The trail leads to the {if verdict == :guilty { "sty" } else { "goat shed" }}."
}

pub fn list_miscounts(evidence: Evidence, patch: Patch) -> Text {
  mistaken = evidence.witnesses().filter(it => not it.is_right(patch))
  mistaken.map(it => "{first_name(it)} said {it.count} for {it.true_count(patch)}").join(", ") + "."
}
