// The moment of the week that's on show. Watching changes nothing in the game.
import ./game
import ./rules/bells { Bell }
import ./rules/board
import ./rules/clock { minutes_a_week }
import ./rules/house { Room }
import ./rules/week

pub table Speed | label: Str | minutes_a_second: F64 {
  stroll        | "Stroll"   | 2.0
  bustle        | "Bustle"   | 10.0
  blur          | "Blur"     | 60.0
}

pub var time = 0.0
pub var speed = Speed.stroll
pub var is_playing = not Window.matches_media("(prefers-reduced-motion: reduce)")

// The bells that the player has pulled. They're answered in the week on show, and nowhere else.
var pulled: List<Bell> = []

pub live minute = @time.floor().to_int_clamped(0, minutes_a_week - 1)

pub live shown_week = if @pulled.is_empty() {
  game.planned_week
} else {
  week.run(game.servants, game.bells + @pulled, game.fitted)
}

pub live calls = board.calls_at(@shown_week, @minute)

pub fn toggle() { @is_playing = not @is_playing }

pub fn play_at(chosen: Speed) {
  @speed = chosen
  @is_playing = true
}

pub fn go_to(target: Int) { @time = F64(target.floor_mod(minutes_a_week)) }

// Pulling a bell again does nothing until the last pull has been dealt with.
pub fn pull(rooms: [Room]) {
  quiet = rooms.filter(room => not @calls.any(call => call.bell.cause == :whim(room)))
  @pulled.extend(quiet.map(room => Bell { rung_at: @minute, chore: :message, cause: :whim(room) }))
}

fn start_week_at(target: Int) {
  @pulled = []
  go_to(target)
}

// Each year of each game opens just before Monday's rush, where there's the most to see.
task open_each_year {
  restart on game.identity, game.year

  start_week_at(max(board.monday_rush(game.planned_week) - 5, 0))
}

task play {
  run while @is_playing

  var last_frame = await Window.next_frame()
  loop {
    now = await Window.next_frame()

    // A hidden tab gets no frames, so a long gap counts as a short one.
    @time += min(now - last_frame, 100.0) / 1000.0 * @speed.minutes_a_second
    last_frame = now
    if @time >= F64(minutes_a_week) { start_week_at(0) }
  }
}
