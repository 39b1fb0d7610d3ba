// What the player can ask of the court.
import icons { Icon }
import ../play/trial { Trial }

pub view Motions(edit trial: Trial) {
  <div class="motions">
    <button class.primary={@trial.is_ready()} disabled={@trial.is_over()} on.click={@trial.rest()}>
      <Icon name={icons.gavel}/>
      "Rest your case"
    </button>
  </div>
}
