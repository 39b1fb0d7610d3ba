// The pig in the dock, the owl on the bench, and the goat in the gallery.
import ./animals { Goat, Mood, Pig }
import ./plants { Cabbage }

pub view Courtroom(pig: Mood, goat: Mood, is_stern: Bool) {
  <svg class="courtroom" viewBox="0 0 560 132" aria-hidden="true">
    <rect width="560" height="132" fill="#6e4630"/>
    for panel in 0..8 {
      <rect x={panel * 70 + 8} y="10" width="54" height="122" rx="4" fill="#7d5239"/>
    }
    for left in [152, 366] {
      <path
        d="M{left} 88V38a21 21 0 0 1 42 0V88Zm21 0V17M{left} 52h42"
        fill="#cfe8ef"
        stroke="#4c2e1d"
        stroke-width="4"
      />
    }
    <g transform="translate(80 60)">
      <ellipse cy="50" rx="36" ry="34" fill="#f8bcc0" stroke="#7c3f42" stroke-width="2.5"/>
      <Pig mood={pig}/>
      <path d="M0 35l-14-7v14ZM0 35l14-7v14Z" fill="#3577cc" stroke="#1e3f6b" stroke-width="2"/>
      <Rail/>
    </g>
    <g transform="translate(480 58)">
      <ellipse cy="52" rx="28" ry="36" fill="#e9e3d6" stroke="#544a40" stroke-width="2.5"/>
      <Goat mood={goat}/>
      <g transform="translate(0 2)"><Rail/></g>
    </g>
    <g transform="translate(280 46)"><Judge is_stern={is_stern}/></g>
  </svg>
}

view Rail() {
  <g fill="#b9814e" stroke="#4c2e1d" stroke-width="2">
    for post in 0..6 { <rect x={post * 21 - 57} y="48" width="9" height="30"/> }
    <rect x="-64" y="43" width="128" height="9" rx="4"/>
  </g>
}

view Judge(is_stern: Bool) {
  <g stroke="#33241f" stroke-width="2" stroke-linejoin="round" stroke-linecap="round">
    <path d="M-46 56C-46 6 46 6 46 56Z" fill="#b3342b"/>
    <path d="M0 24l-10 24h9l1-9 1 9h9Z" fill="#fff"/>
    <ellipse rx="30" ry="27" fill="#b78b5a"/>
    <path d="M-30-12C-32-42 32-42 30-12Q0-26-30-12Z" fill="#f4f0e6"/>
    for side in [-1, 1] {
      for curl in 0..4 {
        <ellipse cx={side * (33 + curl)} cy={curl * 12 - 12} rx="9" ry="7" fill="#f4f0e6"/>
      }
      <circle cx={side * 12} r="11" fill="#fff3c9"/>
      <circle cx={side * 11} r="3.5" fill="#33241f"/>
    }
    if is_stern { <path d="M-24-12L-2-4M24-12L2-4" stroke-width="5"/> }
    <path d="M-5 8H5L0 19Z" fill="#f0a92a"/>
    <g class="gavel" class.banging={is_stern} fill="#d9a566">
      <rect x="42" y="32" width="34" height="6" rx="3"/>
      <rect x="70" y="21" width="16" height="28" rx="3"/>
    </g>
    <path d="M-88 58H88V90H-88Z" fill="#9c6a3f"/>
    <rect x="-96" y="50" width="192" height="9" rx="3" fill="#b9814e"/>
  </g>
  <g transform="translate(0 73) scale(.29)"><Cabbage/></g>
}
