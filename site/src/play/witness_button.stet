// A witness who can be pressed, beside the garden or in the roll of households.
import ../art/people { Person }
import ../rules/notes { Mark }
import ../rules/witness { Witness }
import ../words/village { family_of, first_name, full_name }
import ./attention { Attention }
import ./trial { Trial }

table next_mark(mark: Mark) -> Mark {
  :unmarked => :reliable
  :reliable => :mistaken
  :mistaken => :unmarked
}

// The first press only calls the witness, so that a finger can look at a view without marking it.
pub view WitnessButton(witness: Witness, edit trial: Trial, edit attention: Attention) {
  fn press() {
    if @attention.called == witness {
      @trial.mark(witness, next_mark(@trial.notes().mark_on(witness)))
    }

    @attention.call(witness)
  }

  mark = @trial.notes().mark_on(witness)
  is_in_pencil = @trial.notebook.is_mark_in_pencil(witness)

  <button
    class="witness"
    class.called={@attention.called == witness}
    class.kin={@attention.witness().map(family_of) == family_of(witness)}
    class.watching={@attention.plot is some(plot) and witness.sees.has(plot)}
    class.disputed={@trial.is_disputed(witness)}
    class.hinted={@trial.hint is some(hint) and hint.concerns(witness)}
    class.named={@trial.hint is not none}
    aria-label="{full_name(witness)} says {witness.count}, {mark.name}{if is_in_pencil { " in pencil" } else { "" }}"
    on.click={press()}
    on.pointerenter={if not event.touch { @attention.pointed = witness }}
    on.pointerleave={@attention.pointed = none}
  >
    <Person
      witness={witness}
      mark={mark}
      is_sweating={mark != :mistaken and not witness.can_be_right(@trial.notes().shading)}
      is_mark_in_doubt={@trial.notes().belies_mark(witness)}
      is_mark_in_pencil={is_in_pencil}
    />
    <span class="name">{first_name(witness)}</span>
  </button>
}
