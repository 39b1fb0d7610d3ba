// What the witnesses say, and what's said of their counts.
import ../rules/household { Household }
import ../rules/notes { Notes }
import ../rules/plots { plot_name }
import ../rules/witness { Witness }
import ./village { kin_of }

const oaths: [Str] = [
  "I’d stake my hat on it.",
  "I counted twice.",
  "Plain as day, it was.",
  "I was sober, too.",
  "I had my good spectacles on.",
  "It’s haunted me since.",
  "I used my fingers.",
  "I never miscount.",
  "Shocking, I call it.",
  "I wrote it on my cuff.",
  "Not that I was prying.",
]

pub fn statement(witness: Witness) -> Text {
  (first, last) = (plot_name(witness.sees[0]), plot_name(witness.sees[witness.sees.size - 1]))
  place = if witness.gaze == :lantern { "By my lantern" } else { "From {first} to {last}" }
  oath = oaths[(witness.who + witness.sees[0]) % oaths.size]
  "“{place} I saw {witness.count.with_noun("trampled plot", "trampled plots")}. {oath}”"
}

pub fn describe_view(witness: Witness, notes: Notes) -> Text {
  range = witness.count_range(notes.shading)
  "Of {witness.sees.size} plots in view, you have {range.least} trampled and {range.most - range.least} undecided."
}

// How the count stands against the shading. It's empty if there's nothing to say yet.
pub fn standing(witness: Witness, household: Household, notes: Notes) -> Text {
  if not witness.can_be_right(notes.shading) {
    if household.can_excuse(witness, notes.shading) {
      return "That’s off, but no single count rules it out as the {kin_of(witness)}’ one mistake."
    }

    return "That’s off, and it can’t be the {kin_of(witness)}’ one mistake."
  }

  if witness.can_be_off_by_one(notes.shading) { "" } else { "That matches." }
}
