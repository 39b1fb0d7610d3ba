// Each of these is drawn around the origin, to fit a plot that's 100 wide.

pub view Cabbage() {
  <g stroke="#2f6234" stroke-width="2" stroke-linecap="round">
    for leaf in 0..6 {
      <g transform="rotate({leaf * 60})">
        <path
          d="M0 0C-26-10-24-36-7-36Q0-41 7-36C24-36 26-10 0 0Z"
          fill={if leaf % 2 == 0 { "#58a054" } else { "#6db562" }}
        />
        <path d="M0-18v-14M0-24l-6-5M0-24l6-5" stroke="#b5e09b" stroke-width="1.6"/>
      </g>
    }
    <circle r="20" fill="#a5d884"/>
    <path d="M-17-10Q6-14 9 17A20 20 0 0 1-17-10Z" fill="#c5e8a3"/>
    <path d="M1-5Q8-14 16-11M-11 8Q-8-1-1 2" fill="none" stroke="#5f9d52"/>
  </g>
}

// The faint outline of a cabbage whose fate isn't known yet.
pub view UnknownCabbage() {
  <g fill="none" stroke="#cdb887" stroke-width="2.5" stroke-linecap="round" stroke-linejoin="round">
    <path d="M-11-19a11 10 0 0 1 22 0a11 10 60 0 1 11 19a11 10 120 0 1-11 19a11 10 0 0 1-22 0a11 10 60 0 1-11-19a11 10 120 0 1 11-19Z"/>
    <circle r="12"/>
    <path d="M-10-6Q4-8 5 10"/>
  </g>
}

// A cabbage that's only been spared in pencil.
pub view SketchedCabbage() {
  <g fill="#fff" stroke="#3d4450" stroke-width="3" stroke-linecap="round">
    for leaf in 0..6 {
      <path transform="rotate({leaf * 60})" d="M0 0C-24-9-22-32-6-32Q0-37 6-32C22-32 24-9 0 0Z"/>
    }
    <circle r="18" fill="#cfe8b4"/>
    <path d="M-15-9Q5-13 8 15M1-5Q7-13 14-10" fill="none"/>
  </g>
}

pub view TornLeaves() {
  <g stroke="#33471f" stroke-width="1.5" stroke-linejoin="round">
    <path d="M-29-5C-33-22-18-30-7-27l-5 7 3 6-8 1-2 8Z" fill="#86a653"/>
    <path d="M27 8C31 22 19 30 9 27l4-6-2-5 7-1 2-7Z" fill="#a2bd6a"/>
    <path d="M15-24l9 3-2 8-5-4Z" fill="#c0d48b"/>
  </g>
  <path
    d="M-22 17q6 6 14 5M-6 1q7-5 14-2"
    fill="none"
    stroke="#4c2f1b"
    stroke-width="4"
    stroke-linecap="round"
  />
}

pub view AppleTree() {
  <ellipse cy="40" rx="28" ry="7" fill="#0002"/>
  <g stroke="#23391f" stroke-width="2.5" stroke-linejoin="round">
    <path d="M-11 41Q-5 32-6 8H6Q5 32 11 41Z" fill="#82552f"/>
    <path
      d="M-24 16A17 17 0 0 1-35-14A20 20 0 0 1-14-38A19 19 0 0 1 16-38A20 20 0 0 1 35-13A17 17 0 0 1 24 16Q12 23 0 17Q-12 23-24 16Z"
      fill="#326b3f"
    />
  </g>
  <path
    d="M-26-17q2-12 14-13M-5-35q7-5 14 0"
    fill="none"
    stroke="#58935a"
    stroke-width="4"
    stroke-linecap="round"
  />
  <path
    d="M-22 1h0M-6-16h0M18-21h0M24 1h0M3 5h0"
    stroke="#ea5a44"
    stroke-width="11"
    stroke-linecap="round"
  />
}
