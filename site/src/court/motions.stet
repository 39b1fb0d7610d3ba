// What the player can ask of the court.
import icons { Icon }
import ../play/trial { Trial }

pub view Motions(edit trial: Trial) {
  <div class="motions">
    <button
      disabled={@trial.is_over()}
      on.click={if @trial.can_follow_hint() { @trial.follow_hint() } else { @trial.ask_for_hint() }}
    >
      <Icon name={icons.lightbulb}/>
      if @trial.can_follow_hint() { "Follow the hint" } else { "Ask for a hint" }
    </button>
    <button class.primary={@trial.is_ready()} disabled={@trial.is_over()} on.click={@trial.rest()}>
      <Icon name={icons.gavel}/>
      "Rest your case"
    </button>
  </div>
}
