// One witness, and what can be said of their count from a garden that's only partly decided.
import ./garden { Gaze }
import ./plots { Patch, Plot, Shading, Spot }

pub const max_households = 8
pub const max_members = 4
pub const villager_count = max_households * max_members

// Villagers are numbered household by household.
pub type Villager = Int where 0 <= it < villager_count
pub type Count = Int where 0 <= it <= 9

// `sees` lists the beds in view, and `count` is how many of them the witness swears were trampled.
pub data Witness { key who: Villager, post: Spot, gaze: Gaze, sees: List<Plot>, count: Count }

// The fewest and the most trampled plots that a view could turn out to have.
pub data CountRange { least: Size, most: Size }

pub fn CountRange.allows(self, count: Int) -> Bool { @least <= count <= @most }

pub fn Witness.family_number(self) -> Size { @who / max_members }

pub fn Witness.true_count(self, patch: Patch) -> Size { @sees.count(plot => patch[plot]) }

pub fn Witness.is_right(self, patch: Patch) -> Bool { @true_count(patch) == @count }

pub fn Witness.is_off_by_one(self, patch: Patch) -> Bool {
  (@true_count(patch) - @count).abs() == 1
}

pub fn Witness.count_range(self, shading: Shading) -> CountRange {
  CountRange {
    least: @sees.count(plot => shading[plot] == :trampled),
    most: @sees.count(plot => shading[plot] != :spared),
  }
}

pub fn Witness.can_be_right(self, shading: Shading) -> Bool { @count_range(shading).allows(@count) }

pub fn Witness.can_be_off_by_one(self, shading: Shading) -> Bool {
  range = @count_range(shading)
  range.allows(@count - 1) or range.allows(@count + 1)
}
