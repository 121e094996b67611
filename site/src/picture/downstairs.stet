// The stairs, the public rooms on the ground floor, and the basement where the work is done.
import ../rules/house { Floor, Spot }
import ../rules/inventions { Invention }
import ./furniture { Casement, Fireplace, Lamp, Painting, Palm, Walls }
import ./layout { frame_of }

pub view Landing(floor: Floor) {
  <g transform={frame_of(Spot { floor, bay: house.stair_bay })}>
    if floor == 0 { <Brickwork width={160}/> } else { <Walls color="#eadfc6" width={160}/> }
    if floor == 4 {
      <Casement x={56} curtain="#9b3a34"/>
      <path
        d="M8 78H92M10 78v22M20 78v22M30 78v22M40 78v22M50 78v22M60 78v22M70 78v22M80 78v22M90 78v22"
        stroke="#6b4428"
        stroke-width="2"
      />
    } else {
      <path d="M4 50h16v-7h10v-7h10v-7h10v-7h10v-7h10V8h10V0h18L26 56H4z" fill="#8a6444"/>
      <path
        d="M4 50h22v7h10v7h10v7h10v7h10v7h10v7h14v8H74L20 57H4z"
        fill={if floor == 0 { "#857a6e" } else { "#9b3a34" }}
      />
      <path
        d="M90 99V76L24 30H6M68 85V61M46 70V46M24 52V30"
        fill="none"
        stroke="#5a3a24"
        stroke-width="2"
      />
    }
  </g>
}

pub view PublicRooms(is_electric: Bool) {
  <g transform={frame_of(Spot { floor: 1, bay: 0 })}>
    <Walls color="#d9c58f"/>
    <Fireplace is_lit={true}/>
    <Painting x={21} color="#56783f"/>
    <Casement x={72} curtain="#56783f" height={48}/>
    <path d="M56 93V78q0-8 8-7q16-6 32 0q8-1 8 7v15z" fill="#8e3350"/>
    <path d="M60 93v6M100 93v6" stroke="#4a3428" stroke-width="3"/>
    <path d="M118 76l30-20l1 2l-26 18h38v9h-3v14h-3V85h-30v14h-3V85h-4z" fill="#2b211c"/>
    <Lamp x={120} is_electric={is_electric}/>
  </g>
  <g transform={frame_of(Spot { floor: 1, bay: 1 })}>
    <Walls color="#c98f7a"/>
    <Casement x={34} curtain="#7d2b28" height={48}/>
    <Casement x={120} curtain="#7d2b28" height={48}/>
    <path
      d="M22 68v31M22 86h10v13M132 68v31M132 86h-10v13M44 90v9M110 90v9"
      fill="none"
      stroke="#4a3428"
      stroke-width="3"
    />
    <path d="M38 78h78l2 14H36z" fill="#fffaf0"/>
    <path
      d="M77 78V64M70 65q7 10 14 0M48 77h10M96 77h10"
      fill="none"
      stroke="#b58d3c"
      stroke-width="2"
    />
    <Lamp x={77} is_electric={is_electric}/>
  </g>
  <g transform={frame_of(Spot { floor: 1, bay: 3 })}>
    <Walls color="#9db39a"/>
    <Bookcase x={10}/>
    <Bookcase x={112}/>
    <path d="M68 99V70q0-8 8-6v20h18q5 0 5 5v10z" fill="#7d3b28"/>
    <Lamp x={85} is_electric={is_electric}/>
  </g>
  <g transform={frame_of(house.palm_court)}>
    <rect width="170" height="100" fill="#e7ecd9"/>
    for x in [10, 63, 116] {
      <path
        d="M{x} 84V38a22 22 0 0 1 44 0v46zm22 0V16m-22 24h44m-44 22h44"
        fill="url(#sky)"
        stroke="#fff"
        stroke-width="2.5"
      />
    }
    <Palm x={28} size={1.3}/>
    <Palm x={84} size={0.8}/>
    <Palm x={140} size={1.15}/>
  </g>
}

view Bookcase(x: Int) {
  <g transform="translate({x} 22)">
    <rect width="48" height="78" fill="#5a3a24"/>
    <path
      d="M3 11h42M3 29h42M3 47h42M3 65h42"
      stroke="#b0533f"
      stroke-width="13"
      stroke-dasharray="4 1 3 5"
    />
    <path
      d="M3 12h42M3 30h42M3 48h42M3 66h42"
      stroke="#d3b465"
      stroke-width="11"
      stroke-dasharray="0 9 3 14 3 0"
    />
  </g>
}

view Brickwork(width: Int = 170, color: Literal = "#c9bda6") {
  <rect width={width} height="100" fill={color}/>
  <rect width={width} height="100" fill="url(#bricks)"/>
}

pub view Basement(fitted: [Invention]) {
  <g transform={frame_of(house.cellar)}>
    <Brickwork color="#93877a"/>
    <path d="M0 100V52l10 4l8 10l11 2l7 10l12 3l6 9l11 4l5 6z" fill="#26221f"/>
    <path d="M8 68l5-2M20 80l6 2M36 88l5-3M10 90l5 1" stroke="#56504b" stroke-width="3"/>
  </g>
  <g transform={frame_of(house.kitchen)}>
    <Brickwork color="#e2d6bb"/>
    <path d="M10 100V66h22V5h10v61h26v34z" fill="#2f2b29"/>
    <rect class="flame" x="30" y="78" width="16" height="12" rx="2" fill="#f08a2c"/>
    <path d="M48 66v-9h15v9zM14 66q0-10 7-10t7 10z" fill="#c47a3c"/>
    <path d="M54 26h66M64 26v8M84 26v8M106 26v8" stroke="#6b4428" stroke-width="2"/>
    for (x, r) in [(64, 6), (84, 8), (106, 7)] key x {
      <circle cx={x} cy={33 + r} r={r} fill="#c47a3c"/>
    }
    <path d="M76 78h44M80 78v21M116 78v21" stroke="#a67c4e" stroke-width="4"/>
  </g>
  <g transform={frame_of(house.servants_hall)}>
    <Brickwork color="#d8cdb4"/>
    <rect x="42" y="24" width="86" height="20" rx="2" fill="#4a2c1c"/>
    <path
      d="M51 34h72"
      stroke="#e2bd5c"
      stroke-width="7"
      stroke-linecap="round"
      stroke-dasharray="0 11.4"
    />
    <path d="M30 78h110M40 78v21M130 78v21M18 88h18M24 88v11" stroke="#8a6444" stroke-width="4"/>
    <path d="M78 76q-3-10 6-10t6 10z" fill="#6b4428"/>
  </g>
  <g transform={frame_of(house.laundry)}>
    <Brickwork color="#cdd3cd"/>
    <path d="M4 20H166" stroke="#6b4428" stroke-width="1.2"/>
    <path d="M16 20h30v30H16zM54 20h18v22H54zM80 20h34v34H80zM122 20h24v24h-24z" fill="#fdfdf8"/>
    <path d="M146 99V68h-10v4M146 70l14-10" fill="none" stroke="#37523f" stroke-width="4"/>
    if not fitted.has(:washer) {
      <path d="M12 100V76h40v24z" fill="#96503a"/>
      <path d="M15 76q17-14 34 0z" fill="#c47a3c"/>
    }
  </g>
}
