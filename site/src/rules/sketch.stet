// Reads a case from a sketch of its garden and of the path around it, such as this one.
//
//     -    A1↓  -    sty  -
//     B2→  .    #    #    -
//     -    T    #    .    A1←
//     -    .    .    .    shed
//     -    -    B0*  -    -
//
// In the garden, # is trampled, . is spared and T is a tree. A witness is written as a household's
// letter, a count, and an arrow for their line of sight or a * for a lantern.
import ./case { Case }
import ./evidence { Evidence }
import ./garden { Garden, GardenSize, Gaze, Heading }
import ./household { Household }
import ./plots { Spot, plot_count }
import ./witness { Count, Villager, Witness, max_members }

data Sign { spot: Spot, text: Str }

// Returns none if the sketch is malformed, or if its damage breaks a rule.
pub fn read_sketch(sketch: Str) -> Case? {
  signs = signs_in(sketch)
  var garden = Garden {
    size: try GardenSize.of(sketch.lines().size - 2),
    trees: [],
    sty: (try signs.first_where(it => it.text == "sty")).spot,
    shed: (try signs.first_where(it => it.text == "shed")).spot,
  }

  var damage = [false; plot_count]
  for sign in signs {
    if sign.text == "T" { garden.trees.push(try garden.plot_at(sign.spot)) }
    if sign.text == "#" { damage[try garden.plot_at(sign.spot)] = true }
  }

  var households = List<Household>()
  for number, letter in "ABCDEFGH".bytes {
    var members = List<Witness>()
    for sign in signs.filter(it => it.text[0] == letter) {
      if members.size == max_members { return none }
      members.push(try read_witness(sign, number * max_members + members.size, garden))
    }

    if not members.is_empty() { households.push(Household { members }) }
  }

  Case.of(Evidence { garden, households }, damage)
}

pub fn bed_count_in(sketch: Str) -> Int { signs_in(sketch).count(it => it.text is "." | "#") }

fn signs_in(sketch: Str) -> List<Sign> {
  var signs = List<Sign>()
  for row, line in sketch.lines() {
    for column, text in line.words().list() {
      signs.push(Sign { spot: Spot { column: column - 1, row: row - 1 }, text })
    }
  }

  signs
}

fn read_witness(sign: Sign, who: Villager, garden: Garden) -> Witness? {
  count = try Count.of(try (try sign.text.bytes.get(1)).to_digit(10))
  symbol = sign.text[2..]
  gaze: Gaze = if symbol == "*" {
    :lantern
  } else {
    :along(try Heading.all.first_where(it => it.arrow == symbol))
  }

  Witness { who, post: sign.spot, gaze, sees: garden.seen_from(sign.spot, gaze), count }
}
