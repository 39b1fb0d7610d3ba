import json
import ../cases/answers { first_answer }
import ../cases/docket { Docket }
import ../rules/plots { all_plots, plot_count, plot_name }
import ../words/village { first_name }
import ./archive { Archive, CaseFile, Win, read_archive }

fn first_case() -> Case { Docket.chapter(1).brief().case }

fn plots_named(names: Str) -> List<Plot> { all_plots.filter(it => names.contains(plot_name(it))) }

fn trampled(trial: Trial) -> Text {
  all_plots.filter(it => trial.notes().shading[it] == :trampled).map(plot_name).join(" ")
}

test "an edited save can't shade a tree or a plot outside the fence, or choose its verdict" {
  case = first_case()
  notes =
    Notes.blank(case.evidence.garden).after(:shade(plots_named("{first_answer} B3 G7"), :trampled))
  trial = Trial.resume(case, Progress { notes, has_had_hint: false, verdict: :guilty })
  expect trampled(trial) == first_answer and trial.verdict() == :not_guilty
}

test "a stroke passes over a tree, and stops at the fence" {
  [a3, b3, g3] = plots_named("A3 B3 G3") else panic("those are three plots")
  var trial = Trial(first_case())
  trial.begin_stroke(each(b3, g3), :trampled)
  expect trial.is_blank()
  trial.begin_stroke(a3, :trampled)
  trial.extend_stroke(spot_of(g3))
  expect trampled(trial) == "A3 C3 D3"
}

type Play =
  | press(Plot, Shade)
  | drag(Plot)
  | release
  | mark(u8, Mark)
  | undo
  | redo
  | start_over
  | ask_for_hint
  | follow_hint
  | rest
  | reload
  | draw_the_answer
  | suppose(u8, Bool)
  | withdraw
  | keep
  | conclude
  | pencil_in_hint

fn make_play(edit trial: Trial, play: Play) {
  witnesses = trial.case.evidence.witnesses()
  match play {
    :press(plot, brush) => trial.begin_stroke(plot, brush)
    :drag(plot) => trial.extend_stroke(spot_of(plot))
    :release => trial.end_stroke()
    :mark(which, mark) => trial.mark(witnesses[which % witnesses.size], mark)
    :suppose(which, is_reliable) => trial.suppose(
      witnesses[which % witnesses.size],
      if is_reliable { :reliable } else { :mistaken },
    )
    :withdraw => trial.withdraw()
    :keep => trial.keep()
    :conclude => trial.conclude()
    :pencil_in_hint => trial.pencil_in_hint()
    :undo => trial.undo()
    :redo => trial.redo()
    :start_over => trial.start_over()
    :ask_for_hint => trial.ask_for_hint()
    :follow_hint => trial.follow_hint()
    :rest => trial.rest()
    :reload => trial = Trial.resume(trial.case, trial.progress())
    :draw_the_answer => for plot in 0..plot_count {
      if (trial.notes().shading[plot] == :trampled) != plots_named(first_answer).has(plot) {
        trial.begin_stroke(plot, :trampled)
      }
    }
  }
}

test "after any play, a reload loses nothing, and a change can be undone and redone" (
  plays: List<Play>,
) {
  case = first_case()
  var trial = Trial(case)
  for play in plays + [:start_over, :draw_the_answer, :rest] {
    before = copy trial.notebook
    make_play(edit trial, play)
    expect Trial.resume(case, trial.progress()).progress() == trial.progress()

    after = copy trial.notebook
    if play is not :drag(_) | :undo | :redo | :rest | :draw_the_answer and after != before {
      var undone = copy trial
      undone.undo()
      expect undone.notebook == before
      undone.redo()
      expect undone.notebook == after
    }
  }

  expect trial.verdict() == :not_guilty
}

test "after any play, the case's file is begun just when its garden isn't blank" (
  plays: List<Play>,
) {
  var trial = Trial(first_case())
  for play in plays {
    make_play(edit trial, play)
    expect CaseFile { id: "1", progress: trial.progress(), win: none }.is_begun()
      != trial.is_blank()
  }
}

test "whatever else is played, the first win has a star just when no hint came before it" (
  plays: List<Play>,
) {
  var trial = Trial(first_case()), archive = Archive {}, was_helped = false
  for play in plays + [:start_over, :draw_the_answer, :rest] {
    make_play(edit trial, play)
    if play == :ask_for_hint and archive.win(:chapter(1)) is none { was_helped = true }
    archive.record(:chapter(1), trial.progress())
  }

  expect archive.win(:chapter(1)) == Win { verdict: :not_guilty, has_star: not was_helped }
}

fn plot_named(name: Str) -> Plot { plots_named(name)[0] }

fn named(name: Str) -> Witness {
  first_case().evidence.witnesses().first_where(it => first_name(it) == name) else panic("who?")
}

// C2 is trampled in ink, Clara is mistaken in ink, and Ada is supposed reliable.
fn supposing_ada() -> Trial {
  var trial = Trial(first_case())
  trial.begin_stroke(plot_named("C2"), :trampled)
  trial.mark(named("Clara"), :mistaken)
  trial.suppose(named("Ada"), :reliable)
  trial
}

test "a press on ink is no move, so it leaves a hint, an overruling and Redo alone" {
  var trial = supposing_ada()
  trial.begin_stroke(plot_named("A1"), :spared)
  trial.undo()
  if each(true, false) { trial.ask_for_hint() } else { trial.rest() }
  before = copy trial
  trial.begin_stroke(plot_named("C2"), each(Shade.trampled, Shade.spared))
  trial.mark(named(each("Ada", "Clara")), each(Mark.unmarked, Mark.reliable, Mark.mistaken))
  expect (trial.notebook, trial.hint, trial.ruling) == (before.notebook, before.hint, before.ruling)
  expect trial.can_redo()
}

test "a drag passes over ink, whether it begins there, shades or rubs out, and is one step" {
  var trial = supposing_ada()
  trial.begin_stroke(plot_named("C2"), :trampled)
  for name in ["D2", "A2"] { trial.extend_stroke(spot_of(plot_named(name))) }
  expect trampled(trial) == "A2 B2 C2 D2"
  trial.begin_stroke(plot_named("A2"), :trampled)
  trial.extend_stroke(spot_of(plot_named("D2")))
  expect trial.notebook == supposing_ada().notebook
  for _ in 0..2 { trial.undo() }
  expect trial.notebook == supposing_ada().notebook
}

test "Withdraw leaves the ink, Keep adds the pencil to it, and Conclude adds the opposite mark" {
  var trial = supposing_ada()
  ink = copy trial.notebook.ink
  trial.conclude()
  expect trial.notebook == supposing_ada().notebook

  // Ada says 1, and now has 2 in view.
  trial.begin_stroke(plot_named("D2"), :trampled)
  open = copy trial.notebook
  for ending in ["withdraw", "keep", "conclude"] {
    var expected = copy ink
    match ending {
      "withdraw" => trial.withdraw()
      "keep" => {
        trial.keep()
        expected.shading[plot_named("D2")] = :trampled
        expected.marks[named("Ada").who] = :reliable
      }
      else => {
        trial.conclude()
        expected.marks[named("Ada").who] = :mistaken
      }
    }

    expect trial.notebook == Notebook { ink: expected }
    trial.undo()
    expect trial.notebook == open
  }
}

test "a saved supposition that no play could have made is withdrawn, and its ink stays" {
  saved = supposing_ada().progress()
  var edited = saved.supposition else panic("Ada is supposed")
  match each("stranger", "inked", "unmarked", "over shading", "over a mark", "tree") {
    "stranger" => {
      edited.who = 31
      edited.notes.marks[31] = :reliable
    }
    "inked" => edited.who = named("Clara").who
    "unmarked" => edited.who = named("Alf").who
    "over shading" => edited.notes.shading[plot_named("C2")] = :spared
    "over a mark" => edited.notes.marks[named("Clara").who] = :unmarked
    else => edited.notes.shading[plot_named("B3")] = :trampled
  }

  trial = Trial.resume(first_case(), Progress { ..saved, supposition: edited })
  expect trial.notebook == Notebook { ink: saved.notes }
}

test "a page that doesn't know of suppositions reads only the ink" {
  var archive = Archive {}, trial = supposing_ada()
  trial.begin_stroke(plot_named("A1"), :trampled)
  archive.record(:chapter(1), trial.progress())
  expect read_archive(json.encode(archive)) == archive
  older = read_archive(json.encode(archive).replace("supposition", "unknown")) else Archive {}
  resumed = Trial.resume(first_case(), older.progress_on(:chapter(1)))
  expect trampled(resumed) == "C2" and resumed.notes().mark_on(named("Ada")) == :unmarked
}

test "each cross-examination in the casebook, once shown, concludes as its hint does" {
  var trial = Trial(Docket.chapter(each(8, 9, 11, 12)).brief().case), shown_count = 0
  while trial.notes().undecided_count() > 0 {
    trial.ask_for_hint()
    var shown = copy trial
    trial.follow_hint()
    if shown.hint is not some(:argument(:cross_examination(_))) { continue }
    shown.pencil_in_hint()
    expect shown.hint is some(:argument(:cross_examination(it)))
      and shown.broken_rule() == it.absurdity
    shown.conclude()
    expect shown.notebook == trial.notebook
    shown_count += 1
  }

  expect shown_count > 0
}
