// Invents the scene of a crime: a garden, and the damage in it.
import random { Rng }
import ../rules/garden { Garden, GardenSize }
import ../rules/plots { Patch, Plot, Spot, plot_count, spot_of }
import ../rules/trail { neighbors }

pub data Scene { garden: Garden, damage: Patch }

pub fn invent_scene(edit rng: Rng, size: GardenSize) -> Scene {
  loop {
    garden = plant_garden(edit rng, size) else continue
    damage = trample(edit rng, garden) else continue
    return Scene { garden, damage }
  }
}

// Every place on the path around the fence, including its corners.
pub fn path_around(size: GardenSize) -> List<Spot> {
  var path = List<Spot>()
  for row in -1..=size {
    for column in -1..=size {
      if not (0 <= row < size and 0 <= column < size) { path.push(Spot { column, row }) }
    }
  }

  path
}

fn distance(a: Spot, b: Spot) -> Int { max((a.column - b.column).abs(), (a.row - b.row).abs()) }

pub fn tree_count(size: GardenSize) -> Int { size - 3 + size / 6 }

// Returns none if the gates or the trees are crowded.
fn plant_garden(edit rng: Rng, size: GardenSize) -> Garden? {
  sides = path_around(size).filter(it => 0 <= it.column < size or 0 <= it.row < size)
  homes = rng.sample(sides, 2)
  var garden = Garden { size, trees: [], sty: homes[0], shed: homes[1] }
  gates = [garden.sty_gate(), garden.shed_gate()]
  if distance(spot_of(gates[0]), spot_of(gates[1])) < 2 { return none }

  for tree in rng.sample(garden.beds(), tree_count(size)) {
    is_crowded = garden.trees.any(other => distance(spot_of(tree), spot_of(other)) < 2)
    if is_crowded or gates.has(tree) { return none }
    garden.trees.push(tree)
  }

  garden
}

// The culprit wanders from its own gate over about half of the beds, and avoids the other gate. It
// prefers fresh ground, which makes the patch branch and wind.
fn trample(edit rng: Rng, garden: Garden) -> Patch? {
  gates = rng.sample([garden.sty_gate(), garden.shed_gate()], 2)
  beds = garden.beds().filter(plot => plot != gates[1])
  var damage = [false; plot_count]
  damage[gates[0]] = true
  for _ in 0..rng.between(beds.size * 2 / 5, beds.size * 11 / 20) {
    choice = try rng.weighted(beds.map(plot => appeal(plot, damage)))
    damage[beds[choice]] = true
  }

  damage
}

fn appeal(plot: Plot, damage: Patch) -> F64 {
  if damage[plot] { return 0.0 }
  match neighbors(plot).count(other => damage[other]) {
    0 => 0.0
    1 => 1.0
    else => 0.15
  }
}
