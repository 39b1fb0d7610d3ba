// The arrows on the fence are the evidence, so each has to be seen whole.
import test_tabs { BoundingBox, BrowserTab, css, wait }
import ./cases/docket { Docket }
import ./player { open_at }
import ./rules/witness { Witness }
import ./words/village { first_name }

with test_tabs

fn witnesses_in(id: Str) -> List<Witness> {
  docket = Docket.from_id(id) else panic("{id} names no case")
  docket.brief().case.evidence.witnesses()
}

// Each witness's arrow or lantern, in the order of the witnesses.
fn signs(tab: BrowserTab) -> List<BoundingBox> { tab.bounding_boxes(css(".gaze")) }

test "neighbors who look across each other both have whole arrows" {
  set_time_limit(120s)
  (id, pairs) = each(
    ("petty-3", "Edith↘ Bridie↗ Bert↙ Ern↖"),
    ("petty-4", "Dot↘ Ada↙ Bert↗ Alf↖"),
    ("2027-01-08", "Dot↘ Clara↙"),
  )

  tab = open_at(id, 1280, 800)
  wait(1s)
  names = witnesses_in(id).map(it => {
    if it.gaze is :along(heading) { "{first_name(it)}{heading.arrow}" } else { "" }
  })

  for (width, height) in [(1280, 800), (360, 740)] {
    tab.resize(width, height)
    arrows = pairs.words().list().map(it => signs(tab)[names.find(it) else panic("no {it}")])
    for pair in arrows.chunks(2) { expect not pair[0].overlaps(pair[1]) }
  }
}
