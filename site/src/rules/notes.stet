// What has been worked out so far: the shading of the plots, and the marks on the witnesses.
import ./garden { Garden }
import ./plots { Patch, Plot, Shade, Shading }
import ./truth { Truth, agrees_with, is_sound }
import ./witness { Villager, Witness, villager_count }

pub type Mark = unmarked | reliable | mistaken

pub type Marks = [Mark; villager_count]

pub data Notes { shading: Shading, marks: Marks }

pub type Move = shade(List<Plot>, Shade) | mark(List<Witness>, Mark)

pub fn Notes.blank(garden: Garden) -> Notes {
  Notes { shading: garden.blank_shading(), marks: [Mark.unmarked; villager_count] }
}

pub fn Notes.mark_on(self, witness: Witness) -> Mark { @marks[witness.who] }

pub fn Notes.undecided_count(self) -> Size { @shading.count(shade => shade == :undecided) }

// The move is written down, and nothing else has changed.
spec fn Notes.follows_from(self, before: Notes, move: Move) -> Bool {
  match move {
    :shade(plots, shade) => @marks == before.marks and every plot: Plot {
      @shading[plot] == if plots.has(plot) { shade } else { before.shading[plot] }
    }
    :mark(witnesses, mark) => @shading == before.shading and every who: Villager {
      @marks[who] == if witnesses.any(it => it.who == who) { mark } else { before.marks[who] }
    }
  }
}

pub fn Notes.make(edit self, move: Move) {
  claim @follows_from(old self, move)
  claim every truth: Truth {
    if agrees_with(old self, truth) and is_sound(move, truth) { agrees_with(self, truth) }
  }

  match move {
    :shade(plots, shade) => for plot in plots { @shading[plot] = shade }
    :mark(witnesses, mark) => for witness in witnesses { @marks[witness.who] = mark }
  }
}

pub fn Notes.after(self, move: Move) -> Notes {
  claim result.follows_from(self, move)

  var notes = self
  notes.make(move)
  notes
}

// Whether the shading has ruled out what this witness's mark says of them.
pub fn Notes.belies_mark(self, witness: Witness) -> Bool {
  match @mark_on(witness) {
    :unmarked => false
    :reliable => not witness.can_be_right(@shading)
    :mistaken => not witness.can_be_off_by_one(@shading)
  }
}

pub fn true_mark(witness: Witness, patch: Patch) -> Mark {
  if witness.is_right(patch) { :reliable } else { :mistaken }
}

// Puts these witnesses' marks right, and leaves any others.
pub fn corrected(marks: Marks, witnesses: [Witness], patch: Patch) -> Marks {
  claim every witness in witnesses {
    any namesake in witnesses {
      namesake.who == witness.who and result[witness.who] == true_mark(namesake, patch)
    }
  }

  claim every who: Villager {
    result[who] == marks[who] or witnesses.any(it => it.who == who)
  }

  var revised = marks
  for witness in witnesses { revised[witness.who] = true_mark(witness, patch) }
  revised
}
