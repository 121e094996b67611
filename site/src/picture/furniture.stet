// Pieces that several rooms have. Each is drawn in its room's frame, where the floor is at 100.

pub view Walls(color: Literal, width: Int = 170) {
  <rect width={width} height="100" fill={color}/>
  <rect width={width} height="72" fill="url(#wallpaper)"/>
  <rect y="72" width={width} height="28" fill="#3b2416" opacity="0.16"/>
  <path d="M0 72H{width}M0 9H{width}" stroke="#fff8e8" stroke-width="2" opacity="0.7"/>
}

pub view Casement(x: Int, curtain: Literal, height: Int = 38) {
  <g transform="translate({x} 18)">
    <rect x="-14" width="28" height={height} fill="url(#sky)" stroke="#fff8e8" stroke-width="3"/>
    <path d="M0 0V{height}M-14 {height / 2}h28" stroke="#fff8e8" stroke-width="1.5"/>
    <path
      d="M-21-3h13q-1 20-9 26v{height - 18}h-4zM21-3H8q1 20 9 26v{height - 18}h4z"
      fill={curtain}
    />
    <path d="M-23-3h46" stroke="#b58d3c" stroke-width="2"/>
  </g>
}

pub view Fireplace(is_lit: Bool) {
  <rect x="6" y="66" width="30" height="34" fill="#efe6d4"/>
  <rect x="3" y="63" width="36" height="4" fill="#fffaf0"/>
  <path d="M12 100V82a9 9 0 0 1 18 0v18z" fill="#2b211c"/>
  if is_lit {
    <g class="flame">
      <path d="M15 98q-2-8 3-12q0 4 2 4q-1-6 3-10q1 6 4 9t0 9z" fill="#f08a2c"/>
      <path d="M18 98q-1-5 3-8q4 4 3 8z" fill="#ffd964"/>
    </g>
  }
}

pub view Painting(x: Int, color: Literal) {
  <g transform="translate({x} 28)">
    <rect x="-11" width="22" height="24" fill="#dfe3d2" stroke="#b58d3c" stroke-width="3"/>
    <path d="M-9 22v-6l6-7l5 6l3-3l4 5v5z" fill={color}/>
  </g>
}

pub view Palm(x: Int, size: F64 = 1.0) {
  <g transform="translate({x} 99) scale({size})">
    <path
      d="M0-12V-40M0-30q-14-14-20 0M0-30q14-14 20 0M0-38q-10-18-19-8M0-38q10-18 19-8M0-38q0-12 3-18"
      fill="none"
      stroke="#3f7448"
      stroke-width="3.5"
      stroke-linecap="round"
    />
    <path d="M-8-14H8L6 0H-6z" fill="#b8643f"/>
  </g>
}

// A pool of light hangs round the lamp after dark.
pub view Lamp(x: Int, is_electric: Bool) {
  <g transform="translate({x} 5)">
    <circle class="glow" cy="18" r={if is_electric { 58 } else { 30 }} fill="url(#glow)"/>
    <path d="M0 0V12" stroke="#3a2f28" stroke-width="1.2"/>
    if is_electric {
      <circle cy="19" r="3.5" fill="#fff3a8"/>
      <path d="M-10 18a10 8 0 0 1 20 0z" fill="#2f7d62"/>
    } else {
      <path d="M-2 9h4l2 9h-8z" fill="#ffe9b0"/>
      <path d="M-6 18H6a6 5 0 0 1-12 0z" fill="#b58d3c"/>
    }
  </g>
}
