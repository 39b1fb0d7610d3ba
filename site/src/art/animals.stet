// The two suspects' heads, each drawn around the origin and about 80 wide, and their homes.

pub type Mood = calm | worried | glad

pub view Pig(mood: Mood) {
  <g
    class="pig pig-{mood.name}"
    stroke="#7c3f42"
    stroke-width="2.5"
    stroke-linejoin="round"
    stroke-linecap="round"
  >
    <path d="M-31-10Q-45-26-38-39Q-22-39-12-27ZM31-10Q45-26 38-39Q22-39 12-27Z" fill="#ec93a0"/>
    <ellipse rx="36" ry="31" fill="#f8bcc0"/>
    <path d="M-25 8h0M25 8h0" stroke="#f29ba6" stroke-width="11"/>
    <ellipse cy="7" rx="15" ry="11" fill="#ee98a4"/>
    <path d="M-5 5v4M5 5v4" stroke-width="4"/>
    <Expression mood={mood} mouth_y={22}/>
  </g>
}

pub view Goat(mood: Mood) {
  <g
    class="goat goat-{mood.name}"
    stroke="#544a40"
    stroke-width="2.5"
    stroke-linejoin="round"
    stroke-linecap="round"
  >
    <path d="M-17-23Q-19-38-31-45Q-9-47-6-27ZM17-23Q19-38 31-45Q9-47 6-27Z" fill="#c79f5d"/>
    <path d="M-22-19Q-40-21-46-5Q-31 0-21-8ZM22-19Q40-21 46-5Q31 0 21-8Z" fill="#dcd5c8"/>
    <path d="M-9 27Q-7 41 1 47Q8 38 9 27Z" fill="#cfc6b6"/>
    <path d="M-25-12C-25-35 25-35 25-12Q24 6 17 21C12 34-12 34-17 21Q-24 6-25-12Z" fill="#f7f3ea"/>
    <path d="M-6 9H6L0 15Z" fill="#c98f8f"/>
    <Expression mood={mood} mouth_y={20}/>
  </g>
}

view Expression(mood: Mood, mouth_y: Int) {
  match mood {
    :calm => {
      <path d="M-13-10v2M13-10v2" stroke="#33241f" stroke-width="6"/>
      <path d="M-5 {mouth_y}q5 3 10 0" fill="none"/>
    }
    :worried => {
      <path d="M-13-9v1M13-9v1" stroke="#33241f" stroke-width="7"/>
      <path d="M-19-16l10-4M19-16l-10-4M-5 {mouth_y + 3}q5-4 10 0" fill="none"/>
      <path d="M30-24q8 11 0 13q-8-2 0-13Z" fill="#a5dcf5" stroke="#3b83ab" stroke-width="1.5"/>
    }
    :glad => {
      <path d="M-18-8q5-8 10 0M8-8q5-8 10 0" fill="none" stroke="#33241f" stroke-width="3"/>
      <path d="M-8 {mouth_y - 1}q8 12 16 0Z" fill="#8c3440"/>
    }
  }
}

pub view Sty(mood: Mood) {
  <ellipse cy="47" rx="50" ry="8" fill="#0002"/>
  <g stroke="#4f3320" stroke-width="2.5" stroke-linejoin="round">
    <path d="M-42 46V-16H42V46Z" fill="#d08a66"/>
    <path d="M-29 46V8A29 24 0 0 1 29 8V46Z" fill="#472c1e"/>
    <path d="M-50-10Q-42-50 0-50T50-10Q25-20 0-19T-50-10Z" fill="#ecc75f"/>
    <path
      d="M-34-21l5-12M-17-25l3-15M0-26v-16M17-25l-3-15M34-21l-5-12"
      stroke="#bd9231"
      stroke-linecap="round"
    />
  </g>
  <g transform="translate(0 21) scale(.8)"><Pig mood={mood}/></g>
}

pub view GoatShed(mood: Mood) {
  <ellipse cy="47" rx="50" ry="8" fill="#0002"/>
  <g stroke="#2f3b44" stroke-width="2.5" stroke-linejoin="round">
    <path d="M-42 46V-18L0-44L42-18V46Z" fill="#86a3b3"/>
    <path d="M-29 46V-17H29V46Z" fill="#2c343b"/>
    <path d="M-50-19L0-52L50-19L45-11L0-40L-45-11Z" fill="#566672"/>
  </g>
  <g transform="translate(0 15) scale(.78)"><Goat mood={mood}/></g>
}
