// The arrows and lanterns on the fence, which show how each witness is looking.
import ../rules/garden { Garden, Heading }
import ../rules/plots { Spot }
import ../rules/witness { Witness }
import ../words/village { family_of }
import ./layout { Point, center_of, move_to, on_fence }

// How far an arrow is from its post, along the fence and toward it, and how large it's drawn. A
// long one's head reaches over the fence. One that would cross a neighbor's there is short, and as
// far back as it can go without running under its witness.
table Reach | sideways: Int | inward: Int | scale: F64 {
  long      | 40            | 40          | 1.0
  short     | 27            | 35          | 0.85
}

pub view GazeSigns(garden: Garden, witnesses: [Witness]) {
  for witness in witnesses {
    <GazeSign garden={garden} witness={witness} reach={reach_of(witness, witnesses)}/>
  }
}

view GazeSign(garden: Garden, witness: Witness, reach: Reach) {
  <g
    class="gaze family-{family_of(witness).name}"
    stroke="#33241f"
    stroke-width="2.5"
    stroke-linejoin="round"
  >
    match witness.gaze {
      :along(heading) => {
        <path
          transform={place_arrow(garden, witness.post, heading, reach)}
          d="M0-23L15-3H6V17H-6V-3H-15Z"
          fill="var(--family)"
        />
      }
      :lantern => {
        <g transform={move_to(on_fence(garden, witness.post))}>
          <circle r="27" fill="#fff2a0" fill-opacity=".65" stroke="none"/>
          <path d="M-9-8H9L11 11H-11Z" fill="#ffe45e"/>
          <path d="M0-4q7 9 0 12q-7-3 0-12Z" fill="#f07d1a" stroke="none"/>
          <path d="M-13-8L0-19L13-8ZM-13 11h26v6h-26Z" fill="var(--family)"/>
        </g>
      }
    }
  </g>
}

fn reach_of(witness: Witness, witnesses: [Witness]) -> Reach {
  if witnesses.any(it => look_across_each_other(witness, it)) { :short } else { :long }
}

// Their lines of sight meet at the fence, half a step from each post.
fn look_across_each_other(one: Witness, other: Witness) -> Bool {
  (:along(here), :along(there)) = (one.gaze, other.gaze) else return false
  one.post != other.post
    and 2 * one.post.column + here.across == 2 * other.post.column + there.across
    and 2 * one.post.row + here.down == 2 * other.post.row + there.down
}

// An arrow is drawn pointing north, and is then turned clockwise to its heading.
fn place_arrow(garden: Garden, post: Spot, heading: Heading, reach: Reach) -> Text {
  (across, down) = if 0 <= post.column < garden.size {
    (reach.sideways, reach.inward)
  } else {
    (reach.inward, reach.sideways)
  }

  from = center_of(post)
  center = Point { x: from.x + heading.across * across, y: from.y + heading.down * down }
  placed = "{move_to(center)} rotate({Int(heading) * 45})"
  if reach.scale == 1.0 { placed } else { "{placed} scale({reach.scale})" }
}
