// The staff: hiring, dismissing, shifts and days off.
import icons { Icon }
import ../game
import ../picture/servants { Figure }
import ../rules/accounts { pounds }
import ../rules/chores { Chore }
import ../rules/chronicle
import ../rules/clock { Weekday }
import ../rules/notice
import ../rules/shifts { Shift }
import ../rules/staff { Role }
import ../rules/timesheet { Timesheet }
import ./rush_hours { RushHours }

pub view Roster() {
  <p class="housekeeper">{advice()}</p>
  <RushHours/>
  for role in Role.all { <RoleGroup role={role}/> }
  <label class="short-week">
    <input
      type="checkbox"
      role="switch"
      aria-label="Five-day week"
      checked={game.current.household.has_short_week}
      on.change={game.set_short_week(checked)}
    />
    <span>
      <strong>"Five-day week. "</strong>"Everyone has the next day off too, for a tenth less pay."
    </span>
  </label>
}

fn advice() -> Text {
  worst = game.planned_week.worst_shortfall() else return "Every bell is answered promptly."
  counts = "{worst.late} late and {worst.missed} missed"
  "Worst served: {worst.chore.label.lower_ascii()}, with {counts}. That's work for any {staff.who_can_do(worst.chore)}."
}

view RoleGroup(role: Role) {
  household = game.current.household
  wage = chronicle.wage(role, game.year, household.has_short_week)
  duties =
    Chore.all.filter(chore => staff.can_do(role, chore)).map(chore => chore.label.lower_ascii())

  <section class="role">
    <svg viewBox="-16 -56 32 58" aria-hidden="true"><Figure role={role}/></svg>
    <h3>{role.label}<small>" {pounds(wage)} a year"</small></h3>
    <button
      class="small"
      aria-label="Hire: {role.label}"
      aria-describedby="terms-{role.name}"
      disabled={household.is_full()}
      on.click={game.hire(role)}
    >
      <span id="terms-{role.name}" class="terms">{hiring_terms(role)}</span>
    </button>
    <p>"Does {duties.join(", ")}."</p>
    <ul tabindex="-1">
      for sheet in game.planned_week.sheets.filter(it => it.servant.role == role)
          key sheet.servant.name {
        <ServantRow sheet={sheet}/>
      }
    </ul>
  </section>
}

fn hiring_terms(role: Role) -> Text {
  household = game.current.household
  if household.is_full() { return "No beds left" }
  if household.next_to_return(role) is some(servant) { return "Hire {servant.name} back" }
  fee = chronicle.agency_fee(role, game.year)
  if fee == 0 { "Hire, no fee" } else { "Hire, {pounds(fee)} fee" }
}

view ServantRow(sheet: Timesheet) {
  name = sheet.servant.name
  is_hard = notice.is_hard(sheet, game.year)

  <li>
    <div class="about">
      <span class="name">{name}</span>
      if sheet.servant.is_under_notice { <span class="under-notice">"Under notice"</span> }
      <span class="burden" class.hard={is_hard}>
        if is_hard { "Hard: load " } else { "Load " }
        <span class="load">"{sheet.load()} of {chronicle.load_limit(game.year)}"</span>
      </span>
      <span class="busy">"{sheet.percent_busy()}% busy"</span>
      <span class="pay">{pounds(chronicle.pay(sheet.servant, game.year))}</span>
    </div>
    <select
      aria-label="{name}'s shift"
      value={sheet.servant.shift}
      on.change={game.set_shift(name, value)}
    >
      for shift in Shift.all {
        <option value={shift.name}>"{shift.label}, {shift.hours}"</option>
      }
    </select>
    <select
      aria-label="{name}'s day off"
      value={sheet.servant.day_off}
      on.change={game.set_day_off(name, value)}
    >
      for day in Weekday.all {
        <option value={day.name}>
          if sheet.servant.has_second_day {
            "{day.label.first_bytes(3)} and {day.next().label.first_bytes(3)} off"
          } else {
            "{day.label} off"
          }
        </option>
      }
    </select>
    <button
      class="small ghost icon"
      aria-label="Dismiss {name}"
      data-tip="Dismiss {name}"
      on.click={game.dismiss(name)}
    >
      <Icon name={icons.x}/>
    </button>
  </li>
}
