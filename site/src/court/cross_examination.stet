// Where a supposition is begun and ended, and where the court says whether it breaks a rule.
import ../play/trial { Trial }
import ../rules/notes { Mark }
import ../rules/witness { Witness }
import ../words/reasoning { explain_absurdity }
import ../words/village { full_name }

pub view CrossExamination(called: Witness?, edit trial: Trial) {
  <section
    id="cross-examination"
    class="cross-examination"
    class.supposing={@trial.notebook.supposition is not none}
    aria-label="Cross-examination"
    aria-live="polite"
    tabindex="-1"
  >
    if @trial.supposed_witness() is some(witness) {
      <Supposing witness={witness} trial={edit @trial}/>
    } else if @trial.broken_rule() is some(reason) {
      <p class="notice">
        "Nobody can be supposed while your notes break a rule: {explain_absurdity(reason)}"
      </p>
    } else if called is some(witness) and @trial.can_suppose(witness) {
      <h2>"Cross-examine {full_name(witness)} in pencil"</h2>
      <div class="choices">
        for mark in [Mark.reliable, Mark.mistaken] {
          <button
            class="small"
            on.click={
              @trial.suppose(witness, mark)
              turn_to_supposition()
            }
          >
            "Suppose {mark.name}"
          </button>
        }
      </div>
    } else {
      <p class="notice">"Call an unmarked witness to cross-examine them in pencil."</p>
    }
  </section>
}

view Supposing(witness: Witness, edit trial: Trial) {
  broken_rule = @trial.broken_rule()

  <h2>"Supposing that {full_name(witness)} is {@trial.notes().mark_on(witness).name}."</h2>
  <div class="choices">
    <button class="small" on.click={@trial.withdraw()}>"Withdraw"</button>
    <button class="small" on.click={@trial.keep()}>"Keep"</button>
    // A button that's disabled drops the focus, but one that's replaced hands it to the section.
    <button
      class="small"
      key={broken_rule is none}
      class.primary={broken_rule is not none}
      disabled={broken_rule is none}
      on.click={@trial.conclude()}
    >
      "Conclude"
    </button>
  </div>
  <p class="finding">
    if broken_rule is some(reason) {
      <b>"That breaks a rule: "</b>
      {explain_absurdity(reason)}
    } else {
      <span class="muted">
        "No rule is broken so far. New shading and marks go in pencil, and your ink is locked."
      </span>
    }
  </p>
}

// On a phone, this brings the supposition and the whole garden on screen together.
pub fn turn_to_supposition() {
  Window.focus("cross-examination")
  Window.scroll_into_view("cross-examination")
  Window.scroll_into_view("board")
}
