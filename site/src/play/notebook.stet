// The player's notes in ink, and any supposition that's been pencilled in over them.
import ../rules/evidence { Evidence }
import ../rules/notes { Mark, Move, Notes }
import ../rules/plots { Plot, all_plots }
import ../rules/witness { Villager, Witness, villager_count }

// `notes` has the ink and the pencil together, with the mark that's supposed of `who`.
pub data Supposition { who: Villager, notes: Notes }

// Pencil is written only in the supposition, so the ink is as it was when that began.
pub data Notebook { ink: Notes, supposition: Supposition? = none }

pub fn Supposition.mark(self) -> Mark { @notes.marks[@who] }

// The ink and the pencil together.
pub fn Notebook.notes(self) -> read Notes {
  if @supposition is some(supposition) { supposition.notes } else { @ink }
}

pub fn Notebook.is_plot_in_pencil(self, plot: Plot) -> Bool {
  @notes().shading[plot] != @ink.shading[plot]
}

pub fn Notebook.is_mark_in_pencil(self, witness: Witness) -> Bool {
  @notes().mark_on(witness) != @ink.mark_on(witness)
}

pub fn Notebook.is_plot_locked(self, plot: Plot) -> Bool {
  @supposition is not none and @ink.shading[plot] != :undecided
}

pub fn Notebook.is_mark_locked(self, witness: Witness) -> Bool {
  @supposition is some(it) and (it.who == witness.who or @ink.mark_on(witness) != :unmarked)
}

// During a supposition the move goes in pencil, and passes over whatever is locked.
pub fn Notebook.after(self, move: Move) -> Notebook {
  supposition = @supposition else return Notebook { ink: @ink.after(move) }
  allowed: Move = match move {
    :shade(plots, shade) => :shade(plots.filter(it => not @is_plot_locked(it)), shade)
    :mark(witnesses, mark) => :mark(witnesses.filter(it => not @is_mark_locked(it)), mark)
  }

  Notebook {
    ..self,
    supposition: Supposition { ..supposition, notes: supposition.notes.after(allowed) },
  }
}

// Opens a supposition on the ink, in place of any other.
pub fn Notebook.supposing(self, witness: Witness, mark: Mark) -> Notebook {
  Notebook {
    ..self,
    supposition: Supposition { who: witness.who, notes: @ink.after(:mark([witness], mark)) },
  }
}

// One of the case's witnesses has taken a mark in pencil, and no pencil lies over ink.
pub fn Supposition.fits(self, ink: Notes, evidence: Evidence) -> Bool {
  evidence.witnesses().any(it => it.who == @who)
    and ink.marks[@who] == :unmarked
    and @mark() != :unmarked
    and leaves_ink_alone(@notes, ink)
}

fn leaves_ink_alone(notes: Notes, ink: Notes) -> Bool {
  for plot in all_plots {
    if ink.shading[plot] != :undecided and notes.shading[plot] != ink.shading[plot] { return false }
  }

  for who in 0..villager_count {
    if ink.marks[who] != :unmarked and notes.marks[who] != ink.marks[who] { return false }
  }

  true
}

// Saved notes may have been edited, so this keeps only the beds, and a supposition that fits.
pub fn Notebook.tidied(self, evidence: Evidence) -> Notebook {
  ink = Notes { ..@ink, shading: evidence.garden.beds_only(@ink.shading) }
  if @supposition is some(it) and it.fits(ink, evidence) {
    Notebook { ink, supposition: it }
  } else {
    Notebook { ink }
  }
}
