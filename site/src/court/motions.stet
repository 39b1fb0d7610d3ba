// What the player can ask of the court.
import icons { Icon }
import ../cases/docket { Docket }
import ../play/trial { Trial }

// The link to the next case takes the hint's place, so that pressing "Rest your case" twice can't
// skip the verdict.
pub view Motions(edit trial: Trial, next: Docket) {
  fn rest() {
    @trial.rest()

    // A verdict disables the button. The focus waits just before the link, where Enter does
    // nothing.
    if @trial.is_over() { Window.focus("motions") }

    // On a phone, the ruling would otherwise be given off the bottom of the screen.
    Window.scroll_into_view("bench")
  }

  <div id="motions" class="motions" role="group" aria-label="Motions" tabindex="-1">
    <button
      class.primary={@trial.is_ready() and not @trial.is_over()}
      disabled={@trial.is_over()}
      on.click={rest()}
    >
      <Icon name={icons.gavel}/>
      "Rest your case"
    </button>
    if @trial.is_over() {
      <a class="button primary" href="?case={next.id()}">
        "Next case" <Icon name={icons.arrow_right}/>
      </a>
    } else {
      <button on.click={consult_clerk(edit @trial)}>
        <Icon name={icons.lightbulb}/>
        if @trial.can_follow_hint() { "Follow the hint" } else { "Ask for a hint" }
      </button>
    }
  </div>
}

// Asks for a hint or follows one. If its words are too long for the screen, their start shows.
pub fn consult_clerk(edit trial: Trial) {
  if trial.can_follow_hint() { trial.follow_hint() } else { trial.ask_for_hint() }
  if trial.hint is none { return }
  Window.scroll_into_view("bench")
  Window.scroll_into_view("whisper")
}
