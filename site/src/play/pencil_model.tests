// Plays a trial beside a plain model of the rules for pencil, which has two separate layers.
import json
import random
import ../cases/docket { Docket }
import ../rules/case { Case }
import ../rules/notes { Mark, Move, Notes }
import ../rules/plots { Shade, plot_count, shade_in }
import ../rules/witness { Villager, villager_count }
import ./archive { Archive, read_archive }
import ./trial { Trial }

// Each layer has a shade or a mark only where it has been written on.
data Layer {
  shades: [Shade; plot_count] = [Shade.undecided; plot_count],
  marks: [Mark; villager_count] = [Mark.unmarked; villager_count],
}

data Sheet { ink: Layer = Layer {}, pencil: Layer = Layer {}, supposed: Villager? = none }

fn Sheet.together(self) -> Layer {
  var both = @ink
  for at, shade in @pencil.shades {
    if shade != :undecided { both.shades[at] = shade }
  }

  for at, mark in @pencil.marks {
    if mark != :unmarked { both.marks[at] = mark }
  }

  both
}

fn Sheet.write(edit self, move: Move) {
  match move {
    :shade(plots, shade) => for plot in plots {
      if @supposed is none {
        @ink.shades[plot] = shade
      } else if @ink.shades[plot] == :undecided {
        @pencil.shades[plot] = shade
      }
    }
    :mark(witnesses, mark) => for witness in witnesses {
      if @supposed is none {
        @ink.marks[witness.who] = mark
      } else if @ink.marks[witness.who] == :unmarked and @supposed != witness.who {
        @pencil.marks[witness.who] = mark
      }
    }
  }
}

fn Sheet.supposing(self, who: Villager, mark: Mark) -> Sheet {
  var sheet = Sheet { ink: @ink, supposed: who }
  sheet.pencil.marks[who] = mark
  sheet
}

fn Layer.notes(self, case: Case) -> Notes {
  Notes { shading: case.evidence.garden.beds_only(@shades), marks: @marks }
}

fn breaks_a_rule(sheet: Sheet, case: Case) -> Bool {
  notes = sheet.together().notes(case)
  case.evidence.witnesses().any(it => notes.belies_mark(it))
    or not case.evidence.objections(notes.shading).is_empty()
    or case.evidence.households
      .map(it => it.members.map(member => notes.mark_on(member)))
      .any(marks => marks.count(it => it == :mistaken) > 1 or marks.all(it => it == :reliable))
}

type Play =
  | press
  | mark
  | suppose
  | withdraw
  | keep
  | conclude
  | hint
  | show
  | undo
  | redo
  | start_over
  | reload
  | rest

// Makes one move other than undo, redo or a reload, and gives the sheet that should come of it.
fn play_both(edit trial: Trial, before: Sheet, play: Play, edit rng: random.Rng) -> Sheet {
  case = copy trial.case
  plot = rng.sample(case.evidence.garden.beds(), 1)[0]
  witness = rng.sample(case.evidence.witnesses(), 1)[0]
  var sheet = before
  match play {
    :press => {
      // Most presses are right, or a rule would nearly always be broken.
      brush = if rng.below(4) > 0 { shade_in(case.damage, plot) } else { Shade.trampled }
      trial.begin_stroke(plot, brush)
      trial.end_stroke()
      sheet.write(
        :shade([plot], if before.together().shades[plot] == brush { :undecided } else { brush })
      )
    }
    :mark => {
      mark = Mark.all[rng.below(3)]
      trial.mark(witness, mark)
      sheet.write(:mark([witness], mark))
    }
    :suppose => {
      mark = if rng.below(2) == 0 { Mark.reliable } else { Mark.mistaken }
      trial.suppose(witness, mark)
      if before.supposed is none
          and before.ink.marks[witness.who] == :unmarked
          and not breaks_a_rule(before, case) {
        sheet = before.supposing(witness.who, mark)
      }
    }
    :withdraw => {
      trial.withdraw()
      sheet = Sheet { ink: before.ink }
    }
    :keep => {
      trial.keep()
      sheet = Sheet { ink: before.together() }
    }
    :conclude => {
      trial.conclude()
      if before.supposed is some(who) and breaks_a_rule(before, case) {
        sheet = Sheet { ink: before.ink }
        sheet.ink.marks[who] = if before.pencil.marks[who] == :mistaken {
          :reliable
        } else {
          :mistaken
        }
      }
    }
    :hint => if trial.hint is some(hint) and hint.move() is some(move) {
      sheet = Sheet { ink: before.ink }
      sheet.write(move)
      trial.follow_hint()
    } else {
      trial.ask_for_hint()
    }
    :show => {
      if trial.hint is some(:argument(:cross_examination(it))) {
        sheet = before.supposing(it.witness.who, it.supposed)
        for step in it.chain { sheet.write(step.move) }
      }

      trial.pencil_in_hint()
    }
    :start_over => {
      trial.start_over()
      sheet = Sheet {}
    }
    else => trial.rest()
  }

  sheet
}

// These have the smallest garden, and one whose first hint is a cross-examination.
test "ink and pencil follow a plain model, through any moves, undos and reloads" (seed: u32) {
  case = Docket.chapter(each(1, 12)).brief().case
  var rng = random.new(seed), trial = Trial(case), was_helped = false
  var sheet = Sheet {}, past = List<Sheet>(), future = List<Sheet>()
  likely = [Play.press, Play.press, Play.press, Play.suppose, Play.suppose, Play.hint, Play.undo]
  for _ in 0..60 {
    play = rng.sample(if rng.below(2) == 0 { likely[..] } else { Play.all[..] }, 1)[0]
    match play {
      :undo => {
        trial.undo()
        if past.pop() is some(earlier) { future.push(replace(edit sheet, earlier)) }
      }
      :redo => {
        trial.redo()
        if future.pop() is some(later) { past.push(replace(edit sheet, later)) }
      }
      :reload => {
        var archive = Archive {}
        archive.record(:chapter(1), trial.progress())
        saved = read_archive(json.encode(archive)) else panic("the save can't be read")
        trial = Trial.resume(case, saved.progress_on(:chapter(1)))
        past.clear()
        future.clear()
      }
      else => {
        next = play_both(edit trial, sheet, play, edit rng)
        if next != sheet {
          past.push(replace(edit sheet, next))
          future.clear()
        }
      }
    }

    if trial.is_over() { return }
    if play == :hint { was_helped = true }
    expect trial.notebook.ink == sheet.ink.notes(case)
      and trial.notes() == sheet.together().notes(case)
    expect trial.supposed_witness().map(it => it.who) == sheet.supposed
    expect (trial.broken_rule() is not none) == breaks_a_rule(sheet, case)
    expect trial.can_undo() != past.is_empty() and trial.can_redo() != future.is_empty()
    expect trial.has_had_hint == was_helped
  }
}
