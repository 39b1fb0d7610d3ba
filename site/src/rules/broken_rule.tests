import ../cases/docket { Docket }
import ../words/reasoning { explain_absurdity }
import ../words/village { first_name }
import ./notes { Mark, true_mark }
import ./plots { all_plots, plot_count, plot_name, shade_in }
import ./witness { villager_count }

fn reason_in(number: Int, trampled: Str = "", reliable: Str = "", mistaken: Str = "") -> Text? {
  evidence = Docket.chapter(number).brief().case.evidence
  var notes = Notes.blank(evidence.garden)
  notes.make(:shade(all_plots.filter(it => trampled.contains(plot_name(it))), :trampled))
  for (names, mark) in [(reliable, Mark.reliable), (mistaken, Mark.mistaken)] {
    notes.make(:mark(evidence.witnesses().filter(it => names.contains(first_name(it))), mark))
  }

  broken_rule(evidence, notes).map(explain_absurdity)
}

test "a mark that's ruled out comes first, then an objection, and then marks that clash" {
  expect reason_in(1, trampled: "A1 B1", reliable: "Bess", mistaken: "Ada Alf")
    == "Bess Bramble is reliable, yet 0 couldn’t be right."
  expect reason_in(1, trampled: "A1 B1", mistaken: "Ada Alf")
    == "Bess Bramble would be off by more than one."
  expect reason_in(1, mistaken: "Ada Alf") == "Ada and Alf Appleby can’t both have miscounted."
}

test "marks clash only within a household, and reliable ones only when they're on all of it" {
  expect reason_in(12) is none
  expect reason_in(12, reliable: "Ada Alf Bess Bert", mistaken: "Agnes Bridie") is none
  expect reason_in(12, reliable: "Ada Alf Agnes")
    == "One of the Applebys miscounted, yet they’d all be right."
  expect reason_in(12, reliable: "Alf", mistaken: "Ada Agnes")
    == "Ada and Agnes Appleby can’t both have miscounted."
}

test "notes that are wrong break no rule until the evidence shows it" {
  expect reason_in(1, trampled: "A1", reliable: "Ada") is none
}

test "no part of a case's answer breaks a rule" (
  chapter: u8,
  is_shaded: [Bool; plot_count],
  is_marked: [Bool; villager_count],
) {
  case = Docket.chapter(1 + chapter % 12).brief().case
  var notes = Notes.blank(case.evidence.garden)
  for plot in all_plots.filter(it => is_shaded[it]) {
    notes.shading[plot] = shade_in(case.damage, plot)
  }

  for witness in case.evidence.witnesses().filter(it => is_marked[it.who]) {
    notes.marks[witness.who] = true_mark(witness, case.damage)
  }

  expect broken_rule(case.evidence, notes) is none
}
