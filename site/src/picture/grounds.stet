// The sky, the garden, and the outside of the house.
import ./layout

pub view Grounds() {
  <rect width={layout.width} height="560" fill="url(#sky)"/>
  <g class="clouds" fill="#fff">
    <path d="M20 150a18 18 0 0 1 22-22a24 24 0 0 1 45-4a17 17 0 0 1 20 26z"/>
    <path d="M965 70a16 16 0 0 1 20-19a22 22 0 0 1 41-3a15 15 0 0 1 19 22z"/>
    <path d="M330 48a12 12 0 0 1 15-14a17 17 0 0 1 31-2a11 11 0 0 1 14 16z"/>
  </g>
  <g class="outdoors">
    <path d="M0 470q70-46 150-16t300 10t400-20t250 10V560H0z" fill="#a9bf93"/>
    <path d="M0 515q90-30 200-6t700-4t200 4V560H0z" fill="#8aa878"/>
    <Tree x={48.0} size={1.15}/>
    <Tree x={1058.0} size={1.0}/>
    <rect y="560" width={layout.width} height="116" fill="#5a4636"/>
    <path
      d="M0 604q60-12 130 0M970 612q70 12 130-4M0 646q60 10 130-4M970 650q60-10 130 0"
      fill="none"
      stroke="#4a392c"
      stroke-width="5"
    />
    <rect y="555" width={layout.width} height="12" fill="#66894f"/>
  </g>
}

view Tree(x: F64, size: F64) {
  <g transform="translate({x} 556) scale({size})">
    <path d="M-6 0L-3-110h6L7 0z" fill="#6b4e36"/>
    <circle cx="-22" cy="-112" r="30" fill="#4f7549"/>
    <circle cx="22" cy="-118" r="30" fill="#4f7549"/>
    <circle cy="-150" r="34" fill="#5d8654"/>
    <circle cx="-6" cy="-116" r="24" fill="#699260"/>
  </g>
}

// The walls and the roof, which the rooms are drawn over.
pub view Shell() {
  <g class="outdoors">
    for x in [150, 298, 772, 920] { <Chimney x={x}/> }
    <path d="M112 156L142 96H958L988 156z" fill="#4d5a6b"/>
    <path d="M134 111H966M127 126H973M119 141H981" stroke="#43505f" stroke-width="2"/>
    <path d="M142 93H958" stroke="#2f3945" stroke-width="7" stroke-dasharray="2 8"/>
    for x in [205, 295, 385, 715, 805, 895] { <Dormer x={x}/> }
    <Tower/>
    <rect x="120" y="154" width="860" height="516" fill="#a65a41"/>
    <path d="M124 160V560M976 160V560" stroke="#e9dcc0" stroke-width="10" stroke-dasharray="12 13"/>
    <rect x="108" y="150" width="884" height="10" rx="2" fill="#e9dcc0"/>
  </g>
}

view Chimney(x: Int) {
  <g transform="translate({x} 0)">
    <path d="M4 50h8v12H4zM18 50h8v12h-8z" fill="#c9845a"/>
    <rect y="62" width="30" height="40" fill="#96503a"/>
    <rect x="-3" y="60" width="36" height="6" fill="#e9dcc0"/>
  </g>
}

view Dormer(x: Int) {
  <g transform="translate({x} 150)">
    <path d="M-16 0v-28l16-14l16 14V0z" fill="#e9dcc0"/>
    <path class="attic-window" d="M-9-4v-18a9 9 0 0 1 18 0v18z"/>
    <path d="M0-31V-4M-9-18H9" stroke="#e9dcc0" stroke-width="2"/>
  </g>
}

view Tower() {
  <path d="M550 26V2" stroke="#2f3945" stroke-width="2"/>
  <path d="M551 3l24 6l-24 6z" fill="#b3382c"/>
  <path d="M488 74L518 28h64l30 46z" fill="#3f4b5a"/>
  <rect x="496" y="76" width="108" height="78" fill="#a65a41"/>
  <path d="M500 80v70M600 80v70" stroke="#e9dcc0" stroke-width="8" stroke-dasharray="10 10"/>
  <rect x="484" y="70" width="132" height="8" rx="2" fill="#e9dcc0"/>
  <circle cx="550" cy="114" r="27" fill="#fbf4e2" stroke="#c9a24b" stroke-width="4"/>
  <circle
    cx="550"
    cy="114"
    r="21"
    fill="none"
    stroke="#2f2a26"
    stroke-width="4"
    pathLength="120"
    stroke-dasharray="1.4 8.6"
    stroke-dashoffset="0.7"
  />
}

// The floors and partitions, cut through, which are drawn over the rooms.
pub view Timbers() {
  <path d="M300 160V660M470 160V660M630 160V660M800 160V660" stroke="#4a3428" stroke-width="4"/>
  <path
    d="M130 262H970M130 362H970M130 462H970M130 562H970M130 662H970"
    stroke="#4a3428"
    stroke-width="7"
  />
  <rect x="130" y="160" width="840" height="502" fill="none" stroke="#4a3428" stroke-width="3"/>
}
