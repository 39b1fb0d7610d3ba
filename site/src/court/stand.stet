// The witness stand, where one witness's testimony is read out and marked.
import ../art/people { Person }
import ../play/trial { Trial }
import ../rules/notes { Mark }
import ../rules/witness { Witness }
import ../words/testimony { describe_view, standing, statement }
import ../words/village { full_name }

pub view Stand(witness: Witness?, edit trial: Trial) {
  <section class="stand" aria-label="Witness stand" tabindex="-1">
    if witness is some(speaker) {
      <Testimony witness={speaker} trial={edit @trial}/>
    } else {
      <p class="vacant">
        "Press a witness to hear them and light up their view."
        if not @trial.is_over() { " Press again to mark them reliable or mistaken." }
      </p>
    }
  </section>
}

view Testimony(witness: Witness, edit trial: Trial) {
  notes = @trial.notes()
  household = @trial.case.evidence.households.first_where(it => it.members.has(witness)) else return

  <div class="portrait">
    <Person
      witness={witness}
      mark={notes.mark_on(witness)}
      is_mark_in_pencil={@trial.notebook.is_mark_in_pencil(witness)}
    />
  </div>
  <header>
    <h2>{full_name(witness)}</h2>
    <MarkButton witness={witness} mark={:reliable} trial={edit @trial}>"Reliable"</MarkButton>
    <MarkButton witness={witness} mark={:mistaken} trial={edit @trial}>"Mistaken"</MarkButton>
  </header>
  <p class="statement">{statement(witness)}</p>
  <p class="in-view">
    "{describe_view(witness, notes)} "
    <b>
      {standing(witness, household, notes)}
      if notes.belies_mark(witness) { " Your mark disagrees." }
    </b>
  </p>
}

view MarkButton(witness: Witness, mark: Mark, edit trial: Trial, children: view()) {
  is_set = @trial.notes().mark_on(witness) == mark
  is_fixed = @trial.is_over() or @trial.notebook.is_mark_locked(witness)
  is_in_pencil = is_set and @trial.notebook.is_mark_in_pencil(witness)

  // The key replaces the button as it's disabled, which hands its focus to the stand.
  <button
    key={is_fixed}
    class="small choice-{mark.name}"
    class.pencil={is_in_pencil}
    aria-pressed={is_set}
    aria-description={if is_in_pencil { "in pencil" }}
    disabled={is_fixed}
    on.click={@trial.mark(witness, if is_set { :unmarked } else { mark })}
  >
    children()
  </button>
}
