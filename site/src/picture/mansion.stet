// The cutaway picture of the house, put together from back to front.
import ../game
import ../playback
import ../rules/house { Room }
import ./bedrooms { Bedroom }
import ./daylight { ClockHands, Sky }
import ./downstairs { Basement, Landing, PublicRooms }
import ./fittings { Fittings }
import ./grounds { Grounds, Shell, Timbers }
import ./layout
import ./lodgers { Lodgers }
import ./servants { Staff }

const view_box = "0 0 {layout.width} {layout.height}"

// What moves has a layer to itself, so that the scenery isn't painted again for every frame.
pub view Mansion() {
  <div class="mansion" class.paused={not playback.is_playing} style.--dusk={daylight.darkness}>
    <svg viewBox={view_box} aria-hidden="true"><Scenery/></svg>
    <svg
      class="people"
      viewBox={view_box}
      role="img"
      aria-label="The house, cut away to show its guests and servants"
    >
      <ClockHands/>
      <Lodgers/>
      <Staff/>
    </svg>
  </div>
}

view Scenery() {
  <Paints/>
  <Grounds/>
  <Shell/>
  <Basement fitted={game.fitted}/>
  <PublicRooms is_electric={game.fitted.has(:electric_light)}/>
  for floor in 0..=4 { <Landing floor={floor}/> }
  for room in Room.all {
    <Bedroom
      room={room}
      is_let={game.staying.any(guest => guest.room == room)}
      fitted={game.fitted}
    />
  }
  <Timbers/>
  <Fittings fitted={game.fitted}/>
}

view Paints() {
  <defs>
    <Sky/>
    <radialGradient id="glow">
      <stop offset="0" stop-color="#fff2b8" stop-opacity="0.9"/>
      <stop offset="1" stop-color="#ffd76a" stop-opacity="0"/>
    </radialGradient>
    <pattern id="wallpaper" width="12" height="12" patternUnits="userSpaceOnUse">
      <rect width="5" height="12" fill="#fff" opacity="0.2"/>
    </pattern>
    <pattern id="bricks" width="24" height="20" patternUnits="userSpaceOnUse">
      <path d="M0 .5h24M0 10.5h24M6 0v10M18 10v10" stroke="#3b2416" opacity="0.12"/>
    </pattern>
  </defs>
}
