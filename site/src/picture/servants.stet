// The staff, drawn facing right with their feet at the origin.
import ../game
import ../playback
import ../rules/staff { Role }
import ../rules/timesheet { Timesheet }
import ./poses
import ./props { Prop }

pub view Staff() {
  for place, sheet in playback.shown_week.sheets key place { <Worker sheet={sheet} place={place}/> }
}

view Worker(sheet: Timesheet, place: Int) {
  live pose = poses.pose_of(sheet, place, playback.time, game.fitted.has(:lift))
  live facing = if @pose.faces_left { -1.12 } else { 1.12 }

  <g
    class="servant {@pose.doing.name}"
    data-tip="{sheet.servant.name}, {sheet.servant.role.label.lower_ascii()}"
    transform="translate({@pose.at.x.to_fixed(1)} {@pose.at.y.to_fixed(1)})"
  >
    if @pose.doing == :riding {
      <rect
        x="-21"
        y="-68"
        width="42"
        height="69"
        rx="3"
        fill="#f3e2b0"
        stroke="#a67f33"
        stroke-width="3"
      />
    }
    <g transform="scale({@facing} 1.12)">
      <g class="figure">
        <Figure role={sheet.servant.role} is_off={@pose.doing == :resting}/>
        if @pose.carrying is some(chore) {
          <g class="load" transform="translate(15 -29) scale(1.15)"><Prop chore={chore}/></g>
        }
      </g>
    </g>
  </g>
}

table uniform_of(role: Role, is_off: Bool) -> Literal {
  :maid or :laundress | true => "#d9738a"
  _                   | true => "#e8d9a8"
  :maid               | _    => "#23222b"
  :laundress          | _    => "#4d79a8"
  :footman            | _    => "#b02a27"
  :odd_man            | _    => "#6d5638"
}

pub view Figure(role: Role, is_off: Bool = false) {
  cloth = uniform_of(role, is_off)
  is_woman = role is :maid | :laundress

  <path class="leg" d="M-1-20V-1h4" fill="none" stroke="#26211e" stroke-width="4"/>
  <path class="leg other" d="M1-20V-1h4" fill="none" stroke="#3a332e" stroke-width="4"/>
  if is_woman {
    <path d="M-5-39H5l1 11l5 23H-11l5-23z" fill={cloth}/>
    if not is_off { <path d="M1-37h4l1 9l4 19H0V-26h-8v-3h9z" fill="#fff"/> }
  } else {
    <path d="M-6-39H6v20H-2l-6 7z" fill={cloth}/>
    <path d="M2-39h4v18H2z" fill={if role == :footman { "#e8c765" } else { "#d9d0bb" }}/>
  }
  <path
    class="arm"
    d="M-1-36l3 9l7-1"
    fill="none"
    stroke={cloth}
    stroke-width="3.6"
    stroke-linecap="round"
  />
  <circle cy="-45" r="6" fill="#efc3a0"/>
  <path
    d="M5-48q-4-6-10-1q-3 4 0 8q1-6 10-7z"
    fill={if role == :footman { "#f4f1ea" } else { "#573823" }}
  />
  if is_off {
    <path d="M-10-49h5v-6H5v6h5v2h-20z" fill="#e6c35c"/>
  } else if is_woman {
    <path d="M-7-47q1-9 11-5z" fill="#fff"/>
  } else if role == :odd_man {
    <path d="M-6-48q2-7 11-3l5 4z" fill="#4d5a4a"/>
  }
}
