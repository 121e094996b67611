// The controls for watching the week: the time, a slider, pause, the speed and the sound.
import icons { Icon }
import ../chimes
import ../commands
import ../playback { Speed }
import ../rules/clock { Weekday, minutes_a_week }
import ./slider { Slider }

pub view Controls() {
  live when = "{clock.weekday_of(playback.minute).label} {clock.time_text(playback.minute)}"

  <div class="controls">
    <button
      class="icon"
      aria-label={if playback.is_playing { "Pause" } else { "Play" }}
      on.click={playback.toggle()}
    >
      <Icon name={if playback.is_playing { icons.pause } else { icons.play }}/>
    </button>
    <p class="time">{@when}</p>
    <div class="scrubber">
      <Slider
        aria-label="Time of the week"
        aria-valuetext={@when}
        min={0}
        max={minutes_a_week - 1}
        position={playback.minute}
        on.slide={playback.go_to(value)}
      />
      <div class="days" aria-hidden="true">
        for day in Weekday.all { <span>{day.label.first_bytes(3)}</span> }
      </div>
    </div>
    <div class="segmented" role="group" aria-label="Speed">
      for speed in Speed.all {
        <button
          class="small"
          aria-pressed={playback.speed == speed}
          on.click={playback.play_at(speed)}
        >
          {speed.label}
        </button>
      }
    </div>
    <div class="extras">
      <button
        class="ghost icon"
        aria-label="Sound"
        data-tip="Sound"
        aria-pressed={chimes.is_on}
        on.click={chimes.toggle()}
      >
        <Icon name={if chimes.is_on { icons.volume_2 } else { icons.volume_x }}/>
      </button>
      <button
        class="ghost icon"
        aria-label="How to play"
        data-tip="How to play"
        on.click={commands.open_help()}
      >
        <Icon name={icons.circle_question_mark}/>
      </button>
    </div>
  </div>
}
