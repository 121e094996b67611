// The twelve guest rooms, whose furniture changes with the inventions.
import ../rules/house { Room }
import ../rules/inventions { Invention }
import ./furniture { Casement, Fireplace, Lamp, Painting, Walls }
import ./layout

// Each room's wallpaper, and the deeper shade of its curtains and quilt.
pub table colors_of(room: Room) -> (Literal, Literal) {
  :regent  => ("#e3b9a5", "#9b3a34")
  :peacock => ("#a9cfc8", "#1f6f72")
  :damask  => ("#e6b8b4", "#8e3350")
  :admiral => ("#b5c7de", "#2e4a7d")
  :willow  => ("#c6d6ae", "#56783f")
  :rose    => ("#f1cfcb", "#c0566a")
  :amber   => ("#f0d59c", "#b4701f")
  :lilac   => ("#d5c6e2", "#71519a")
  :lark    => ("#e9dfb6", "#8f7a2c")
  :wren    => ("#dfc9ae", "#855632")
  :linnet  => ("#cfe0cc", "#4c8068")
  :swift   => ("#c9dde6", "#3f7492")
}

pub view Bedroom(room: Room, is_let: Bool, fitted: [Invention]) {
  (paper, cloth) = colors_of(room)

  <g class="bedroom" class.to-let={not is_let} transform={layout.frame_of(room.spot())}>
    <Walls color={paper}/>
    <Casement x={88} curtain={cloth}/>
    <Painting x={21} color={cloth}/>
    if fitted.has(:radiators) { <Radiator/> } else { <Fireplace is_lit={is_let}/> }
    <Bed quilt={if is_let { cloth } else { "#e8e4dc" }}/>
    if fitted.has(:boiler) { <Bathtub/> } else { <Washstand has_taps={fitted.has(:taps)}/> }
    if fitted.has(:telephones) { <Telephone/> }
    if is_let {
      <Lamp x={132} is_electric={fitted.has(:electric_light)}/>
    } else {
      <rect width="170" height="100" fill="#2c3040" opacity="0.5"/>
    }
  </g>
}

view Bed(quilt: Literal) {
  <rect x="60" y="75" width="16" height="8" rx="4" fill="#fffaf0"/>
  <rect x="58" y="81" width="56" height="12" rx="2" fill="#fffaf0"/>
  <path d="M74 79h36q5 0 5 5v11H74z" fill={quilt}/>
  <path d="M57 99V66M116 99V74" stroke="#a67f33" stroke-width="3" stroke-linecap="round"/>
}

view Washstand(has_taps: Bool) {
  if has_taps {
    <path class="taps" d="M138 74v-8h-6v3" fill="none" stroke="#b5722e" stroke-width="2.5"/>
    <path d="M122 74h24q-1 9-9 10v15h-6V84q-8-1-9-10z" fill="#fbfbf7"/>
  } else {
    <path d="M124 99V80M144 99V80M121 80h26M124 92h20" stroke="#6b4428" stroke-width="2.5"/>
    <path d="M130 75q-4-6 1-10l-2-3h9l-1 3q4 4 1 10z" fill="#dfe9f2"/>
    <path d="M124 74h20q-2 5-10 5t-10-5z" fill="#fbfbf7"/>
  }
}

view Bathtub() {
  <g class="bathtub">
    <path d="M151 80v-9h-7v3" fill="none" stroke="#b5722e" stroke-width="2.5"/>
    <path d="M127 94l-2 5M147 94l2 5" stroke="#a67f33" stroke-width="3"/>
    <path d="M119 78h36v3h-2q0 14-9 14h-14q-9 0-9-14h-2z" fill="#fbfbf7"/>
  </g>
}

view Radiator() {
  <g class="radiator" stroke="#767d84" stroke-linecap="round">
    <path d="M8 78h28M8 93h28" stroke-width="2.5"/>
    <path d="M10 74v23M16 74v23M22 74v23M28 74v23M34 74v23" stroke-width="4"/>
  </g>
}

view Telephone() {
  <g class="telephone">
    <rect x="126" y="40" width="11" height="17" rx="2" fill="#6b4428"/>
    <circle cx="131.5" cy="45" r="2.6" fill="#e2bd5c"/>
    <path d="M123 43v9M131 52h0" stroke="#241d19" stroke-width="3.5" stroke-linecap="round"/>
  </g>
}
