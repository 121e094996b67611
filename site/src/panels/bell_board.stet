// The board of bells in the servants' passage. The player can pull any room's bell too.
import ../picture/props { Prop }
import ../playback
import ../rules/board { Call }
import ../rules/house { Room, Spot }

// A bell that's answered at once still swings for this many minutes.
const swing_minutes = 2

pub view BellBoard() {
  live ringing = playback.calls.count(call => call.is_ringing())

  <section class="board" aria-label="The board of bells">
    <div class="bells">
      for room in Room.all {
        <button
          class="plain"
          aria-label="Ring the {room.label} bell"
          on.click={playback.pull([room])}
        >
          <BoardBell label={room.label} spot={room.spot()}/>
        </button>
      }
      <div><BoardBell label="Laundry" spot={house.laundry}/></div>
      <div><BoardBell label="Repairs" spot={house.cellar}/></div>
    </div>
    <footer>
      <p class="ringing-count">
        if @ringing == 0 {
          "No bell is waiting."
        } else {
          "{@ringing.with_noun("bell", "bells")} waiting."
        }
      </p>
      <p class="rule">"The oldest goes to the nearest free servant who can do the job."</p>
      <button
        class="small"
        data-tip="Your own ringing never goes in the books."
        on.click={playback.pull(Room.all)}
      >
        "Ring every bell at once"
      </button>
    </footer>
  </section>
}

view BoardBell(label: Str, spot: Spot) {
  live calls = playback.calls.filter(call => call.bell.spot() == spot)
  live is_swinging =
    @calls.any(call => call.is_ringing() or playback.minute - call.bell.rung_at < swing_minutes)

  <span class="bell" class.swinging={@is_swinging} class.still={not playback.is_playing}>
    <svg viewBox="-24 0 48 40" aria-hidden="true">
      <path d="M-14 2q-6 8 2 8t6-7q6-3 6 6" fill="none" stroke="#b9975a" stroke-width="1.5"/>
      <g class="swing">
        <circle cy="35" r="3" fill="#8d6d2c"/>
        <path d="M-13 33q4-4 4-13a9 10 0 0 1 18 0q0 9 4 13z"/>
        <path
          d="M-5 27q0-10 2-13"
          fill="none"
          stroke="#fff6cf"
          stroke-width="1.6"
          stroke-linecap="round"
          opacity="0.7"
        />
      </g>
      if @calls.first() is some(call) {
        <g transform="translate(15 10) scale(0.72)">
          <circle r="12.5" fill="#fffaf0"/>
          <Prop chore={call.bell.chore}/>
        </g>
      }
    </svg>
    <span class="plate">{label}</span>
    <span class="state">{state_text(@calls, playback.minute)}</span>
  </span>
}

fn state_text(calls: [Call], minute: Int) -> Text {
  oldest = calls.first() else return ""
  if oldest.answered_by is some(name) { return name }
  if oldest.bell.chore.is_below_stairs() { return "{calls.count(call => call.is_ringing())} to do" }
  "{minute - oldest.bell.rung_at} min"
}
