// Makes a case from a seed. It scatters witnesses around a scene, and then keeps moving them, and
// changing who is mistaken, until the solver can work out every plot.
import random { Rng }
import ../rules/case { Case }
import ../rules/evidence { Evidence }
import ../rules/garden { GardenSize, Gaze, Heading }
import ../rules/household { Household }
import ../rules/solver { solve }
import ../rules/witness { Witness, max_members }
import ./scene { Scene, invent_scene, path_around }

pub data Recipe {
  size: GardenSize,
  household_sizes: List<Int>,
  has_lanterns: Bool = true,
  cross_examinations: Int = 0,
}

// Some scenes are hard to pin down, and it's quicker to start on another.
const changes_per_scene = 1500

// A witness who is being tried out. `outlook` is a position in the casting's outlooks, and `error`
// is added to the true count. Parts are listed household by household, with the mistaken one first.
data Part { outlook: Size, error: Int }

// `outlooks` has an honest witness for each post and gaze that could be used.
data Casting { scene: Scene, recipe: Recipe, outlooks: List<Witness> }

pub fn generate(recipe: Recipe, seed: Int) -> Case {
  var rng = random.new(seed)
  loop {
    scene = invent_scene(edit rng, recipe.size)
    casting = Casting { scene, recipe: copy recipe, outlooks: honest_witnesses(scene, recipe) }
    evidence = casting.search(edit rng) else continue
    return Case.of(evidence, scene.damage) else panic("the generator broke a rule")
  }
}

// Everyone who could stand round the scene and have something worth saying.
fn honest_witnesses(scene: Scene, recipe: Recipe) -> List<Witness> {
  garden = scene.garden
  var gazes = Heading.all.map(it => Gaze.along(it))
  if recipe.has_lanterns { gazes.push(:lantern) }

  var witnesses = List<Witness>()
  for post in path_around(garden.size).filter(it => it != garden.sty and it != garden.shed) {
    for gaze in gazes {
      sees = garden.seen_from(post, gaze)
      if sees.size < (if garden.size > 5 or gaze == :lantern { 3 } else { 2 }) { continue }
      count = sees.count(plot => scene.damage[plot])
      witnesses.push(Witness { who: 0, post, gaze, sees, count })
    }
  }

  witnesses
}

fn Casting.search(self, edit rng: Rng) -> Evidence? {
  var parts = try @first_cast(edit rng)
  var best = Int.max_value()
  for _ in 0..changes_per_scene {
    changed = @change(edit rng, parts) else continue
    evidence = @evidence(changed)
    flaws = count_flaws(evidence, @recipe)
    if flaws == 0 { return evidence }
    if flaws <= best { (parts, best) = (changed, flaws) }
  }

  none
}

fn Casting.first_cast(self, edit rng: Rng) -> List<Part>? {
  var parts = List<Part>()
  for size in @recipe.household_sizes {
    for member in 0..size {
      error = if member > 0 { 0 } else if rng.chance(0.5) { 1 } else { -1 }
      parts.push(Part { outlook: try @free_outlook(edit rng, parts), error })
    }
  }

  parts
}

// An outlook from a post where none of `parts` stands.
fn Casting.free_outlook(self, edit rng: Rng, parts: [Part]) -> Size? {
  for _ in 0..@outlooks.size {
    outlook = rng.below(@outlooks.size)
    if parts.all(it => @outlooks[it.outlook].post != @outlooks[outlook].post) { return outlook }
  }

  none
}

// Either two witnesses trade places, or one goes somewhere new.
fn Casting.change(self, edit rng: Rng, take parts: List<Part>) -> List<Part>? {
  (one, other) = (rng.below(parts.size), rng.below(parts.size))
  if rng.chance(0.5) { parts[one].error = -parts[one].error }
  if rng.chance(0.4) {
    (parts[one].outlook, parts[other].outlook) = (parts[other].outlook, parts[one].outlook)
  } else {
    moved = parts.remove(one)
    parts.insert(one, Part { ..moved, outlook: try @free_outlook(edit rng, parts) })
  }

  parts
}

fn Casting.evidence(self, parts: [Part]) -> Evidence {
  var households = List<Household>()
  var start = 0
  for number, size in @recipe.household_sizes {
    var members = parts[start..start + size].map(part => {
      honest = @outlooks[part.outlook]

      // Nobody counts below zero, so a mistake about none is always one too many.
      Witness { ..honest, count: (honest.count + part.error).abs() }
    })

    // Names go by where people stand, so that a name doesn't give away who is mistaken.
    members.sort_by(it => (it.post.row, it.post.column))
    for at in 0..size { members[at].who = number * max_members + at }
    households.push(Household { members })
    start += size
  }

  Evidence { garden: @scene.garden, households }
}

// How far the evidence is from being the puzzle that the recipe asks for.
fn count_flaws(evidence: Evidence, recipe: Recipe) -> Int {
  attempt = solve(evidence, recipe.cross_examinations)

  // One witness who counts more plots than they can see is a way in, but several are a giveaway.
  boasts =
    evidence.households.sum(household => household.members.count(it => it.count > it.sees.size))

  // The verdict should stay in doubt until half of the garden is done.
  spoiled = evidence.garden.beds().size / 2 - attempt.suspense
  too_easy = recipe.cross_examinations - attempt.cross_examinations
  attempt.notes.undecided_count() + 3 * max(boasts - 1, 0) + max(spoiled, 0) + too_easy
}
