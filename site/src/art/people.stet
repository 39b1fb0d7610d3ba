// A villager holds up their count. Each household has its own hat as well as its own color, so
// that nobody has to tell them apart by color alone.
import ../rules/notes { Mark }
import ../rules/witness { Witness }
import ../words/village { Family, family_of }

table hat(family: Family) -> Literal {
  :appleby  => "M-19-29C-19-52 19-52 19-29ZM-5-50a5 5 0 1 0 10 0a5 5 0 1 0-10 0Z"
  :bramble  => "M-24-28v-5h10l-2-21h32l-2 21h10v5Z"
  :cobb     => "M-32-27Q-24-36-14-36C-14-53 14-53 14-36Q24-36 32-27Q0-33-32-27Z"
  :dimmock  => "M-19-28C-27-50 15-52 19-35L31-30Q28-26 18-28Z"
  :elder    => "M-24-28L-14-35L3-56L14-35L24-28Z"
  :foxglove => "M-20-24C-22-49 22-49 20-24Q0-36-20-24ZM0-44l-14-10v13ZM0-44l14-10v13Z"
  :gosling  => "M-29-41Q-16-37-11-46Q0-54 11-46Q16-37 29-41Q22-26 0-28Q-22-26-29-41Z"
  :hobnail  => "M-25-34Q-20-31-16-34C-18-57 18-57 16-34Q20-31 25-34Q24-27 0-28Q-24-27-25-34Z"
}

const skins: [Literal] = ["#f6d3b3", "#d9a376", "#f0bf9a", "#a9714b", "#e8b58c"]
const hair_colors: [Literal] = ["#5a3a22", "#d8d3c8", "#b4592b"]

// A witness sweats when the shading shows that their count can't be right.
pub view Person(
  witness: Witness,
  mark: Mark,
  is_sweating: Bool = false,
  is_mark_in_doubt: Bool = false,
  is_mark_in_pencil: Bool = false,
) {
  family = family_of(witness)

  <svg
    class="person family-{family.name} mark-{mark.name}"
    class.pencil={is_mark_in_pencil}
    viewBox="-50 -58 100 114"
    aria-hidden="true"
  >
    <ellipse cy="50" rx="36" ry="6" fill="#0002"/>
    <g stroke="#33241f" stroke-width="2.2" stroke-linejoin="round" stroke-linecap="round">
      <path class="clothes" d="M-34 50C-38 10-28-5 0-5S38 10 34 50Z"/>
      <Head who={witness.who} is_abashed={mark == :mistaken or is_sweating}/>
      <path class="clothes" d={hat(family)}/>
      <rect class="placard" x="-22" y="4" width="44" height="42" rx="7"/>
      <path d="M-23 26h0M23 26h0" stroke={skins[witness.who % skins.size]} stroke-width="10"/>
    </g>
    <text class="count" y="38">"{witness.count}"</text>
    if is_sweating {
      <path class="sweat" d="M-29-26q11 15 0 18q-11-3 0-18Z"/>
    }
    <MarkBadge mark={mark} is_in_doubt={is_mark_in_doubt} is_in_pencil={is_mark_in_pencil}/>
  </svg>
}

view Head(who: Int, is_abashed: Bool) {
  hair = hair_colors[who % hair_colors.size]

  if who % 2 == 0 {
    <path d="M-17-31Q-28-10-20-3H20Q28-10 17-31Z" fill={hair}/>
  }
  <circle cy="-19" r="18" fill={skins[who % skins.size]}/>
  <path d="M-7-20h0M7-20h0" stroke-width="4.5"/>
  if who % 4 == 1 {
    <path d="M0-15q-7-2-11 4q7 2 11-2q4 4 11 2q-4-6-11-4Z" fill={hair} stroke-width="1"/>
  }
  <path
    d={if is_abashed { "M-4-7q4-4 8 0" } else { "M-4-9q4 3 8 0" }}
    fill="none"
    stroke-width="1.8"
  />
}

// A mark in ink is on a round seal, and one in pencil is on a square of paper.
view MarkBadge(mark: Mark, is_in_doubt: Bool, is_in_pencil: Bool) {
  <g transform="translate(32 -3)">
    if is_in_pencil { <rect class="slip" x="-17" y="-17" width="34" height="34"/> }
    match mark {
      :unmarked => {}
      _ if is_in_doubt => {
        <circle r="15" fill="#ffc21f" stroke="#33241f" stroke-width="2"/>
        <path class="query" d="M-5-4c0-7 11-7 10 0c0 4-5 3-5 7M0 9h0"/>
      }
      :reliable => {
        <circle class="seal" r="15"/>
        <path class="tick" d="M-7 0l5 6 9-12"/>
      }
      :mistaken => {
        <circle class="seal" r="16"/>
        <path class="off-by-one" d="M-10-3h10M-5-8v10M-10 7h10M4-5l3-3v15"/>
      }
    }
  </g>
}
