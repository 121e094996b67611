// The color of the sky through the day, and the clock on the tower.
import ../playback
import ../rules/clock { minutes_a_day }

const shades = 16

// From 0 in broad day to 1 at night, and from 0 to 1 for the red of dawn and sunset.
pub live darkness = max(ramp(since_dawn(), 70, -50), ramp(since_dawn(), 760, 900))

live redness =
  max(ramp(since_dawn(), 130, 0), min(ramp(since_dawn(), 660, 790), ramp(since_dawn(), 930, 820)))

fn since_dawn() -> Int { playback.minute % minutes_a_day }

// This goes from 0 at the minute `from` to 1 at the minute `to`, whichever comes first. It moves in
// steps, because each change paints all the scenery again.
fn ramp(minute: Int, from: Int, to: Int) -> F64 {
  F64((shades * (minute - from) / (to - from)).clamp(0, shades)) / F64(shades)
}

fn mix(from: F64, to: F64, share: F64) -> F64 { from + (to - from) * share }

view Stop(offset: Int, day: [F64], red: [F64], night: [F64]) {
  rgb = [0, 1, 2].map(i => mix(mix(day[i], red[i], @redness), night[i], @darkness).round())

  <stop offset={offset} stop-color="rgb({rgb[0]} {rgb[1]} {rgb[2]})"/>
}

pub view Sky() {
  <linearGradient id="sky" x2="0" y2="1">
    <Stop
      offset={0}
      day={[143.0, 193.0, 227.0]}
      red={[132.0, 140.0, 190.0]}
      night={[20.0, 28.0, 62.0]}
    />
    <Stop
      offset={1}
      day={[228.0, 240.0, 238.0]}
      red={[255.0, 190.0, 130.0]}
      night={[58.0, 66.0, 112.0]}
    />
  </linearGradient>
}

pub view ClockHands() {
  minutes = clock.first_hour * 60 + since_dawn()

  <g transform="translate(550 114)" stroke="#2f2a26" stroke-linecap="round">
    <path
      class="hour-hand"
      d="M0 2V-12"
      stroke-width="3.5"
      transform="rotate({minutes / 2 % 360})"
    />
    <path class="minute-hand" d="M0 3V-19" stroke-width="2" transform="rotate({minutes % 60 * 6})"/>
  </g>
}
