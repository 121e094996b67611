// The guests in their rooms, and what each is ringing for.
import ../game
import ../playback
import ../rules/board { Call }
import ../rules/guests { Guest }
import ./bedrooms
import ./layout
import ./props { Prop }

const ladies_titles = ["Lady", "Mrs", "Miss", "Madame", "Countess", "Nurse"]

pub view Lodgers() {
  for guest in game.staying key guest.room {
    <Lodger
      guest={guest}
      call={playback.calls.first_where(call => call.bell.spot() == guest.room.spot())}
    />
  }
}

view Lodger(guest: Guest, call: Call?) {
  live is_ringing = call?.is_ringing() else false
  live is_cross = board.is_cross(guest.room, playback.calls, playback.minute)

  <g
    class="lodger"
    class.cross={@is_cross}
    transform={layout.frame_of(guest.room.spot())}
    data-tip="{guest.name}, in the {guest.room.label} room"
  >
    <g transform="translate(42 100)">
      <Person guest={guest} is_ringing={@is_ringing} is_cross={@is_cross}/>
    </g>
    if call is some(current) {
      <g class="bubble" class.answered={not @is_ringing} transform="translate(66 30)">
        <path d="M-12 9l-6 11l12-6a15 15 0 1 0-6-5z"/>
        <g transform="scale(1.1)"><Prop chore={current.bell.chore}/></g>
      </g>
    }
  </g>
}

view Person(guest: Guest, is_ringing: Bool, is_cross: Bool) {
  (_, cloth) = bedrooms.colors_of(guest.room)
  is_lady = ladies_titles.any(title => guest.name.starts_with("{title} "))

  if is_lady {
    <path
      d="M-5-39H5l0 11q8 10 7 27H-14q-3-20 8-27z"
      fill={cloth}
      stroke="#fff8e8"
      stroke-width="0.8"
    />
    <circle cx="-4" cy="-52" r="4" fill="#8a7a6a"/>
  } else {
    <path d="M-3-18V-1h2M3-18V-1h3" fill="none" stroke="#4b4741" stroke-width="4.5"/>
    <path d="M-7-39H5q7 12 3 24H-8z" fill={cloth} stroke="#fff8e8" stroke-width="0.8"/>
  }
  <circle cy="-45" r="6" fill={if is_cross { "#e8705c" } else { "#f2cbab" }}/>
  <path d="M4-49q-5-5-9 0q-3 4 0 8q1-6 9-8z" fill="#8a7a6a"/>
  if not is_lady {
    <path d="M1-42.5h7" stroke="#8a7a6a" stroke-width="2" stroke-linecap="round"/>
  }
  if is_ringing {
    <path d="M-15-95V-52" stroke="#b58d3c" stroke-width="2"/>
    <path
      d="M-3-36l-9-5l-3-11"
      fill="none"
      stroke={cloth}
      stroke-width="3.6"
      stroke-linecap="round"
    />
  }
}
