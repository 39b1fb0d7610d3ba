// The roll of households, which gathers each one's members from around the garden.
import ../play/attention { Attention }
import ../play/trial { Trial }
import ../play/witness_button { WitnessButton }
import ../rules/household { Household }
import ../rules/notes { Notes }
import ../words/village { family_of, kin_of }

pub view Roll(edit trial: Trial, edit attention: Attention) {
  <ul class="roll" aria-label="Households">
    for household in @trial.case.evidence.households key household.members[0].who {
      <li class="family-{family_of(household.members[0]).name}">
        <p>
          <b>{kin_of(household.members[0])}</b> " "
          <small>{summarize_marks(household, @trial.notes())}</small>
        </p>
        <div class="members">
          for witness in household.members {
            <WitnessButton witness={witness} trial={edit @trial} attention={edit @attention}/>
          }
        </div>
      </li>
    }
  </ul>
}

// This only adds up the player's own marks, and doesn't say whether they're right.
fn summarize_marks(household: Household, notes: Notes) -> Text {
  named = household.members.count(it => notes.mark_on(it) == :mistaken)
  suspects = household.members.count(it => notes.mark_on(it) == :unmarked)
  if named > 0 { "{named} named" } else { suspects.with_noun("suspect", "suspects") }
}
