// The outlook's late and missed bells, by the hour in which they were rung.
import ../game
import ../rules/clock { first_hour, last_hour }
import ../rules/guests { Service }

pub view RushHours() {
  live errands = game.planned_week.errands()
  live services = List.filled_by(
    last_hour - first_hour,
    i => guests.service_at(first_hour + i, @errands, game.planned_week.missed),
  )
  live tallest = @services.map(service => service.late + service.missed).max() else 0

  <figure class="rush-hours">
    <figcaption>
      <span class="late">"Late"</span>
      " bells and, under them, "
      <span class="missed">"missed"</span>
      " ones, by the hour rung"
    </figcaption>
    <ol>
      for index, service in @services key index {
        <Hour hour={first_hour + index} service={service} tallest={max(@tallest, 1)}/>
      }
    </ol>
  </figure>
}

view Hour(hour: Int, service: Service, tallest: Int) {
  <li>
    <span class="sr-only">
      "{clock.hour_text(hour)}: {service.late} late, {service.missed} missed"
    </span>
    <div aria-hidden="true">
      <span class="bars">
        <span class="late" style.height="{(100 * service.late).ceil_div(tallest)}%"></span>
        <span class="missed" style.height="{(100 * service.missed).ceil_div(tallest)}%"></span>
      </span>
      <span class="late figure-late" class.none={service.late == 0}>{service.late}</span>
      <span class="missed figure-missed" class.none={service.missed == 0}>{service.missed}</span>
      <span class="hour">{hour_mark(hour)}</span>
    </div>
  </li>
}

// There's only room to say am or pm where the Early and Late shifts begin.
fn hour_mark(hour: Int) -> Text {
  if hour is 6 | 14 { clock.hour_text(hour).replace(" ", "") } else { "{(hour - 1) % 12 + 1}" }
}
