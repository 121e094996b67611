// The fee, and how the year will turn out as it's planned.
import icons { Icon }
import ../game
import ../rules/accounts { pounds }
import ../rules/estate { highest_fee, lowest_fee }
import ../rules/guests { Service }
import ../rules/hours { Hours }
import ../rules/house { Room }
import ./records { ChartLink }
import ./slider { Slider }

pub view Outlook() {
  books = game.outlook.books
  warnings = game.outlook.notices.warnings()
  agency_fees = game.current.household.agency_fees(game.year)

  <section class="outlook" aria-label="This year's outlook">
    <div class="staff-warning" role="status">
      if not warnings.is_empty() {
        <p><Icon name={icons.triangle_alert}/>{warnings.join(" ")}</p>
      }
    </div>
    <FeeSlider/>
    <Answers service={game.outlook.service}/>
    <dl class="sums">
      <div><dt>"Fees"</dt><dd>{pounds(books.fees)}</dd></div>
      <div><dt>"Wages"</dt><dd>{pounds(-books.wages)}</dd></div>
      <div
        tabindex="0"
        data-tip="Rates, the guests' food, running the machines, any brochure, and {pounds(accounts.cost_of_missed_repair)} for each repair that's missed"
      >
        <dt>"Upkeep"</dt><dd>{pounds(-books.upkeep)}</dd>
      </div>
      <div class="profit" class.loss={books.profit() < 0}>
        <dt>
          if books.profit() < 0 { "Loss" } else { "Profit" }
        </dt>
        <dd>{pounds(books.profit())}</dd>
      </div>
    </dl>
    if agency_fees > 0 {
      <p class="agency">"Of the wages, {pounds(agency_fees)} is the agency's."</p>
    }
    if game.current.brochure is some(comfort) {
      <p class="brochure">
        "Brochure: {comfort.label.lower_ascii()}, for {pounds(accounts.cost_of_brochure)} of the upkeep."
      </p>
    }
    <ChartLink class="hours-link">{hours_summary(game.outlook.hours.rounded())}</ChartLink>
  </section>
}

fn hours_summary(spent: Hours) -> Text {
  "Each week: {spent.saved()} h saved, {spent.added()} h of new work. See the chart ↓"
}

// Each dot above the slider is a regular, placed at the most that they'll pay.
view FeeSlider() {
  live limits = game.current.regulars.map(guest => game.current.most_paid_by(guest))
  fee = game.current.fee

  <div class="pricing">
    <p class="line">
      <strong class="fee">"{fee} shillings a night"</strong>
      <span class="rooms-let">"{game.staying.size} of {Room.all.size} rooms let"</span>
    </p>
    <div class="purses" aria-hidden="true">
      if game.current.years.is_empty() { <small>"← the most each guest will pay"</small> }
      for index, guest in game.current.regulars key index {
        limit = @limits.get(index) else continue
        below = @limits[..index].count(other => other == limit)
        <span
          class="purse"
          class.away={limit < fee}
          data-tip="{guest.name} will pay up to {limit}s"
          style.left="{share_of_slider(limit)}%"
          style.bottom="{min(below, 6) * 4}px"
        ></span>
      }
    </div>
    <div class="slider">
      <button
        class="small icon"
        aria-label="Lower the fee"
        disabled={fee == lowest_fee}
        on.click={game.change_fee(-1)}
      >
        <Icon name={icons.minus}/>
      </button>
      <Slider
        aria-label="Fee"
        min={lowest_fee}
        max={highest_fee}
        position={fee}
        on.slide={game.set_fee(value)}
      />
      <button
        class="small icon"
        aria-label="Raise the fee"
        disabled={fee == highest_fee}
        on.click={game.change_fee(1)}
      >
        <Icon name={icons.plus}/>
      </button>
    </div>
  </div>
}

fn share_of_slider(fee: Int) -> F64 {
  F64(fee.clamp(lowest_fee, highest_fee) - lowest_fee) * 100.0 / F64(highest_fee - lowest_fee)
}

view Answers(service: Service) {
  <div>
    <p
      class="line answers"
      tabindex="0"
      data-tip="The guests' bells in a week, apart from treats that they're trying for the first time. A bell is late after five minutes, and they give up after an hour. Laundry is late after a day, and missed after two or when the week ends."
    >
      <strong>{service.bells().with_noun("bell", "bells")}</strong>
      <span>"{service.prompt.with_commas()} prompt"</span>
      <span class="late-count">"{service.late.with_commas()} late"</span>
      <span class="missed-count">"{service.missed.with_commas()} missed"</span>
    </p>
    <div class="meter" aria-hidden="true">
      <span class="prompt" style.flex-grow={service.prompt}></span>
      <span class="late" style.flex-grow={service.late}></span>
      <span class="missed" style.flex-grow={service.missed}></span>
    </div>
  </div>
}
