// The day on show as a strip for each servant, in which every minute is an errand, waiting or time
// off.
import ../playback
import ../rules/bells { Errand }
import ../rules/clock { minutes_a_day }
import ../rules/hours { Use }
import ../rules/timesheet { Timesheet }
import ./hours_panel { Key }

pub view Timesheets() {
  live dawn = clock.start_of_day(playback.minute)

  <h2>"{clock.weekday_of(@dawn).label}, minute by minute"</h2>
  if playback.shown_week.sheets.is_empty() {
    <p>"There's nobody on the staff. Hire someone at your desk."</p>
  } else {
    <div class="sheets">
      <div class="hour-marks" aria-hidden="true">
        for hour in ["6 am", "10 am", "2 pm", "6 pm"] { <span>{hour}</span> }
      </div>
      for sheet in playback.shown_week.sheets key sheet.servant.name {
        <Strip sheet={sheet} dawn={@dawn}/>
      }
    </div>
    <Key uses={Use.all}><li class="time-off">"Time off"</li></Key>
    <details class="errand-list">
      <summary>"List the day's errands"</summary>
      <div>
        for sheet in playback.shown_week.sheets key sheet.servant.name {
          <ErrandList sheet={sheet} dawn={@dawn}/>
        }
      </div>
    </details>
  }
}

view Strip(sheet: Timesheet, dawn: Int) {
  live errands = errands_of_day(sheet, dawn)
  live worked = @errands.sum(errand => errand.minutes())

  // Shifts change on the hour. These are the minutes of the day at which each hour on duty begins.
  live duty = List
    .filled_by(minutes_a_day / 60, i => i * 60)
    .filter(offset => sheet.servant.works_at(dawn + offset))
  live on_duty = @duty.size * 60

  <p class="who">{sheet.servant.name}<small>" {sheet.servant.role.label.lower_ascii()}"</small></p>
  <svg
    class="strip"
    class.off={@on_duty == 0}
    viewBox="0 0 {minutes_a_day} 1"
    preserveAspectRatio="none"
    aria-hidden="true"
  >
    for offset in @duty { <rect class="duty" x={offset} width="60" height="1"/> }
    for errand in @errands key errand.starts {
      <rect
        class="errand use-{hours.use_of(errand.bell).name}"
        x={errand.starts - dawn}
        width={errand.minutes()}
        height="1"
        data-tip={describe(errand)}
      />
    }
    <path class="now" d="M{playback.minute - dawn} 0v1"/>
  </svg>
  <p class="day-total">
    if @on_duty > 0 {
      "{duration_text(@worked)} on errands, {duration_text(@on_duty - @worked)} waiting"
      if @on_duty < minutes_a_day { ", {(minutes_a_day - @on_duty) / 60}h off" }
    } else {
      "Day off"
    }
  </p>
}

// What the strip's tooltips say, for those who have no pointer.
view ErrandList(sheet: Timesheet, dawn: Int) {
  live errands = errands_of_day(sheet, dawn)

  if @errands.is_empty() { return }
  <section>
    <h3>{sheet.servant.name}</h3>
    <ol>
      for errand in @errands key errand.starts { <li>{describe(errand)}</li> }
    </ol>
  </section>
}

fn errands_of_day(sheet: Timesheet, dawn: Int) -> List<Errand> {
  sheet.errands.filter(errand => clock.start_of_day(errand.starts) == dawn)
}

fn duration_text(minutes: Int) -> Text { "{minutes / 60}h {(minutes % 60).zero_pad(2)}m" }

fn describe(errand: Errand) -> Text {
  what = match errand.bell.cause {
    :habit(room, comfort) if errand.bell.chore != comfort.chore =>
      "Towels for the {room.label} room"
    :habit(room, comfort) | :treat(room, comfort) => "{comfort.label} for the {room.label} room"
    :machine(invention) => "Mending the {invention.label.lower_ascii()}"
    :whim(room) => "Your own bell in the {room.label} room"
  }

  "{clock.time_text(errand.starts)}: {what}, {errand.minutes()} min"
}
