import ./plots { Shade, Spot, plot_count }

// Each member sees three plots of their own, the first from 0 to 2 and the next from 3 to 5.
fn household_saying(counts: [Int]) -> Household {
  Household {
    members: List.filled_by(counts.size, who => Witness {
      who,
      post: Spot { column: -1, row: who },
      gaze: :along(:east),
      sees: [3 * who, 3 * who + 1, 3 * who + 2],
      count: counts[who],
    }),
  }
}

// In the views, # is trampled, . is spared and ? is undecided.
fn finding(counts: [Int], views: Str) -> Text {
  var shading = [Shade.undecided; plot_count]
  for plot, sign in views.replace(" ", "").bytes {
    if sign == '#' { shading[plot] = :trampled }
    if sign == '.' { shading[plot] = :spared }
  }

  match household_saying(counts).contradiction(shading) {
    none => "fine"
    some(:off_by_more(witness)) => "{witness.who} is far off"
    some(:two_mistakes(first, second)) => "{first.who} and {second.who} are wrong"
    some(:no_mistake) => "nobody is wrong"
  }
}

test "one count that's off by one, either way, is the household's mistake" {
  expect finding([1, 2], "##. ##.") == "fine"
  expect finding([1, 2], "... ##.") == "fine"
  expect finding([1, 2], "##? ???") == "fine"
  expect finding([4, 2], "??? ???") == "fine"
}

test "a count that's off by two can't be the mistake" {
  expect finding([1, 0], "??? ##?") == "1 is far off"
  expect finding([3, 1], "..? ???") == "0 is far off"
}

test "a second mismatch can't be the mistake" {
  expect finding([1, 1, 3], "##? #?? .??") == "0 and 2 are wrong"
}

test "a household can't all be right, once nothing could change that" {
  expect finding([1, 2], "#.. ##.") == "nobody is wrong"
  expect finding([1, 2], "#.. ##?") == "fine"
}
