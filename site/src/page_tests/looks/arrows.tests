// The arrows on the fence are the evidence, so each has to be seen whole.
import test_tabs { BoundingBox, BrowserTab, css, open_tab, wait }
import ../../cases/docket { Docket }
import ../../rules/evidence { Evidence }
import ../../words/village { first_name }
import ../helpers/player { highlighted, witness }
import ../helpers/pointer { middle }
import ../helpers/screens { desktop, small_phone }

with test_tabs

fn evidence_in(id: Str) -> Evidence {
  docket = Docket.from_id(id) else panic("{id} names no case")
  docket.brief().case.evidence
}

// Each witness's arrow or lantern, in the order of the witnesses.
fn signs(tab: BrowserTab) -> List<BoundingBox> { tab.bounding_boxes(css(".gaze")) }

test "neighbors who look across each other both have whole arrows" {
  set_time_limit(120s)
  (id, pairs) = each(
    ("petty-3", "Edith↘ Bridie↗ Bert↙ Ern↖"),
    ("petty-4", "Dot↘ Ada↙ Bert↗ Alf↖"),
    ("2027-01-08", "Dot↘ Clara↙"),
  )

  tab = desktop.open(id)
  names = evidence_in(id).witnesses().map(it => {
    if it.gaze is :along(heading) { "{first_name(it)}{heading.arrow}" } else { "" }
  })

  for (width, height) in [(1280, 800), (360, 740)] {
    tab.resize(width, height)
    arrows = pairs.words().list().map(it => signs(tab)[names.find(it) else panic("no {it}")])
    for pair in arrows.chunks(2) { expect not pair[0].overlaps(pair[1]) }
  }
}

// Lengths here are in plots, from the top left corner of the beds.
test "in any garden, each sign is clear of the rest, by its own witness, and on their line" {
  set_time_limit(240s)
  (prefix, cases) = each(("", 12), ("petty-", 20), ("quarter-", 6))
  tab = small_phone.open("1")
  for number in 1..=cases {
    tab.visit("/?case={prefix}{number}")
    wait(20ms)
    evidence = evidence_in("{prefix}{number}")
    beds = tab.bounding_box(css(".plots"))
    plot_width = beds.width / F64(evidence.garden.size)
    others = tab.bounding_boxes(css(".gaze, .gate, .board .placard"))
    witnesses = evidence.witnesses()
    for nth, sign in signs(tab) {
      expect others.count(it => it.overlaps(sign)) == 1

      (post, gaze) = (witnesses[nth].post, witnesses[nth].gaze)
      across = (middle(sign).x - beds.x) / plot_width - (F64(post.column) + 0.5)
      down = (middle(sign).y - beds.y) / plot_width - (F64(post.row) + 0.5)
      expect across.abs() < 0.5 and down.abs() < 0.5

      :along(heading) = gaze else continue
      ahead = across * F64(heading.across) + down * F64(heading.down)
      aside = across * F64(heading.down) - down * F64(heading.across)
      expect ahead > 0.0 and aside.abs() < 0.1
      turn = tab.attribute(css(".drawing > :nth-child({nth + 1} of .gaze) > path"), "transform")
      expect (turn else "").contains("rotate({Int(heading) * 45})")
    }
  }
}

test "the signs on the fence show how each witness looks" {
  tab = open_tab("/?case=5")

  // Bess looks southeast from the top left corner, and Bert southwest from above E1.
  expect tab.count(css(".gaze.family-bramble [transform='translate(-10 -10) rotate(135)']")) == 1
  expect tab.count(css(".gaze.family-bramble [transform='translate(410 -10) rotate(225)']")) == 1

  // Bridie has a lantern below E5.
  expect tab.count(css(".gaze.family-bramble [transform='translate(450 510)'] circle")) == 1
}

// An arrow is drawn pointing up, and is then turned clockwise.
test "in each direction, the arrow that's drawn points along the view that's counted" {
  (id, name, family, place, degrees, seen) = each(
    (6, "Cora", "cobb", "150 610", 0, "B3 B4 B5 B6"),
    (6, "Agnes", "appleby", "-10 610", 45, "A6 B5 C4 D3 E2 F1"),
    (6, "Bess", "bramble", "-10 250", 90, "A3 B3 C3 D3 E3"),
    (4, "Clara", "cobb", "-10 -10", 135, "A1 B2 C3 D4 E5"),
    (6, "Edith", "elder", "250 -10", 180, "C1 C2 C3 C4 C5"),
    (6, "Ada", "appleby", "410 -10", 225, "A4 B3 C2 D1"),
    (4, "Bess", "bramble", "510 150", 270, "D2 E2"),
    (6, "Bridie", "bramble", "410 610", 315, "A3 B4 C5 D6"),
  )

  tab = open_tab("/?case={id}")
  tab.click(witness(name))
  expect highlighted(tab, "seen") == seen
  arrow = css(".gaze.family-{family} [transform='translate({place}) rotate({degrees})']")
  expect tab.count(arrow) == 1
}
