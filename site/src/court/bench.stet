// The courtroom, and whatever the court has to say just now.
import ../art/courtroom { Courtroom }
import ../play/moods { goat_mood, pig_mood }
import ../play/trial { Trial }
import ../rules/evidence { Objection }
import ../rules/plots { patch_of }
import ../words/rulings { announce, explain_objection, list_miscounts, verdict_name }
import ./advice { Advice }
import ./cross_examination { turn_to_supposition }

pub view Bench(edit trial: Trial, lesson: Str, epilogue: Str) {
  fn pencil_in_hint() {
    @trial.pencil_in_hint()
    turn_to_supposition()
  }

  objections = @trial.objections()

  <section id="bench" class="bench" aria-label="The court" tabindex="-1">
    <div class="picture">
      <Courtroom
        pig={pig_mood(@trial)}
        goat={goat_mood(@trial)}
        is_stern={not objections.is_empty()}
      />
      if @trial.verdict() is some(verdict) {
        <span class="stamp stamp-{verdict.name}" aria-hidden="true">{verdict_name(verdict)}</span>
      }
    </div>
    <div class="speech" role="status">
      if @trial.verdict() is some(verdict) {
        <h2 class="verdict">{announce(verdict)}</h2>
        <p>{epilogue}</p>
        <p class="miscounts muted">
          {list_miscounts(@trial.case.evidence, patch_of(@trial.notes().shading))}
        </p>
      } else if @trial.hint is some(hint) {
        <header>
          <h2 id="whisper" class="advising">"The clerk whispers"</h2>
          if hint is :argument(:cross_examination(_)) {
            <button class="small" on.click={pencil_in_hint()}>"Show me"</button>
          }
        </header>
        <Advice hint={hint}/>
      } else if @trial.ruling is some(:overruled(objection)) {
        <Overruling objection={objection} undecided={@trial.notes().undecided_count()}/>
      } else if not objections.is_empty() {
        <Objections objections={objections}/>
      } else {
        <p>{lesson}</p>
      }
    </div>
  </section>
}

// On a phone the bench may be below the screen, so its first objection is repeated above the
// garden.
pub view Outcry(trial: Trial) {
  if trial.hint is none and trial.ruling is none and trial.objections().first() is some(objection) {
    <p class="outcry" aria-hidden="true">
      <b class="objecting">"Objection! "</b>
      <span>{explain_objection(objection)}</span>
    </p>
  }
}

view Objections(objections: [Objection]) {
  <h2 class="objecting">"Objection!"</h2>
  for at, objection in objections key at { <p class="objection">{explain_objection(objection)}</p> }
}

view Overruling(objection: Objection, undecided: Int) {
  <h2 class="objecting">"Overruled!"</h2>
  <p>{explain_objection(objection)}</p>
  if undecided > 0 {
    <p class="muted">
      "The court took your {undecided.with_noun("undecided plot", "undecided plots")} as spared."
    </p>
  }
}
