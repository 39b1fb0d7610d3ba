// An animal worries when the shading reaches its gate, and is glad once it's cleared.
import ../art/animals { Mood }
import ../rules/plots { Plot }
import ./trial { Trial }

pub fn pig_mood(trial: Trial) -> Mood { mood_behind(trial.case.evidence.garden.sty_gate(), trial) }

pub fn goat_mood(trial: Trial) -> Mood {
  mood_behind(trial.case.evidence.garden.shed_gate(), trial)
}

fn mood_behind(gate: Plot, trial: Trial) -> Mood {
  if trial.notes().shading[gate] == :trampled {
    :worried
  } else if trial.is_over() {
    :glad
  } else {
    :calm
  }
}
