// Cross-examining a witness in pencil, from supposing a mark to one of the three endings.
part of trial

pub fn Trial.broken_rule(self) -> Absurdity? {
  // A player whose ink and pencil agree with what really happened is never told of a broken rule.
  claim if result is not none { has_slip(@notes(), @case) }

  // With no slip in the notes, what really happened is an answer that agrees with them.
  spec witnesses = @case.evidence.witnesses()
  spec truth = Truth {
    patch: @case.damage,
    marks: corrected(@notes().marks, witnesses, @case.damage),
  }

  prove every witness in witnesses { truth.marks[witness.who] == true_mark(witness, @case.damage) }
  prove has_slip(@notes(), @case) or is_possible(truth, @case.evidence, @notes())

  broken_rule(@case.evidence, @notes())
}

pub fn Trial.can_suppose(self, witness: Witness) -> Bool {
  not @is_over()
    and @notebook.supposition is none
    and @notes().mark_on(witness) == :unmarked
    and @broken_rule() is none
}

pub fn Trial.suppose(edit self, witness: Witness, mark: Mark) {
  require mark != :unmarked
  claim @notebook.ink == old @notebook.ink
  claim if not (old self).can_suppose(witness) {
    @notebook == old @notebook
  } else if @case.evidence.witnesses().has(witness) {
    @notebook.supposition is some(it) and it.who == witness.who and it.mark() == mark
  }

  if @can_suppose(witness) { @take_step(@notebook.supposing(witness, mark)) }
}

pub fn Trial.supposed_witness(self) -> Witness? {
  supposition = try @notebook.supposition
  @case.evidence.witnesses().first_where(it => it.who == supposition.who)
}

pub fn Trial.withdraw(edit self) {
  claim @notebook.supposition is none and @notebook.ink == old @notebook.ink

  @take_step(Notebook { ink: @notebook.ink })
}

pub fn Trial.keep(edit self) {
  claim @notebook.supposition is none and @notebook.ink == (old self).notes()

  @take_step(Notebook { ink: @notes() })
}

// The opposite mark is the player's own note. Nobody checks that their steps were forced.
pub fn Trial.conclude(edit self) {
  spec ink = old @notebook.ink
  claim if old @notebook.supposition is some(was) and (old self).broken_rule() is not none {
    @notebook.supposition is none and @notebook.ink.shading == ink.shading and every who: Villager {
      mark = @notebook.ink.marks[who]
      if who == was.who { mark != :unmarked and mark != was.mark() } else { mark == ink.marks[who] }
    }
  } else {
    @notebook == old @notebook
  }

  witness = @supposed_witness() else return
  if @broken_rule() is none { return }
  opposite = if @notes().mark_on(witness) == :reliable { Mark.mistaken } else { Mark.reliable }
  @take_step(Notebook { ink: @notebook.ink.after(:mark([witness], opposite)) })
}
