// The inventions that can be bought, the courtesies that can be offered, and the brochure.
import icons { Icon }
import ../game
import ../picture/props { Prop }
import ../rules/accounts { pounds }
import ../rules/clock
import ../rules/comforts { Comfort }
import ../rules/inventions { Invention, Trade }
import ../rules/staff

table promise_of(invention: Invention) -> Str {
  :taps           => "Water on every landing, and no more trips to the pump."
  :dumbwaiter     => "Coal and trays ride up from the basement."
  :boiler         => "A bath at the turn of a tap, in place of three cans carried up."
  :electric_light => "No lamps to carry down, trim and fill."
  :lift           => "Halves every climb, and takes all the trunks in one trip."
  :telephones     => "No more going upstairs just to ask what's wanted."
  :radiators      => "The coal scuttle retires."
  :vacuum         => "A room is cleaned in a third of the time."
  :washer         => "A load takes 35 minutes, down from 80."
  :refrigerator   => "A tray is ready in two minutes, down from seven."
}

fn icon_of(trade: Trade) -> icons.Drawing {
  match trade {
    :plumbing => icons.droplets
    :lifts => icons.arrow_up_down
    :wiring => icons.zap
  }
}

// What's for sale comes first, then what's still to be invented, and last what's already owned.
pub view Inventions() {
  live listed = Invention.all.sorted_by(invention => game.current.owned.has(invention))

  <ul class="catalog">
    for invention in @listed { <InventionRow invention={invention}/> }
  </ul>
}

view InventionRow(invention: Invention) {
  is_future = invention.year > game.year

  <li class="invention" class.future={is_future} class.fitted={game.fitted.has(invention)}>
    <span class="emblem" data-tip={invention.trade.label}>
      <Icon name={icon_of(invention.trade)}/>
    </span>
    <h3>{invention.label}</h3>
    <Purchase invention={invention}/>
    if not is_future {
      <p>{promise_of(invention)}</p>
      <p class="lesson">
        if game.current.owned.has(invention) {
          "{invention.teaches.label}: {expectation(invention.teaches)}"
        } else {
          "They'll learn to want {invention.teaches.label.lower_ascii()}, and pay {invention.teaches.worth} pence more while it's new."
        }
      </p>
      <Unprovided comfort={invention.teaches}/>
      <Boast comfort={invention.teaches}/>
    }
  </li>
}

// Ordering and sending back share one button, so that it keeps the focus.
view Purchase(invention: Invention) {
  obstacle = game.current.obstacle_to(invention)
  is_ordered = game.current.ordered.has(invention)

  if obstacle is none or is_ordered {
    <button
      class="small"
      class.primary={not is_ordered}
      aria-label="{if is_ordered { "Send back" } else { "Buy" }} {invention.label}"
      on.click={if is_ordered { game.cancel_order(invention) } else { game.order(invention) }}
    >
      if is_ordered { "Send back" } else { "Buy for {pounds(invention.price)}" }
    </button>
  } else if obstacle is some(reason) {
    <span class="terms">
      match reason {
        :already_fitted => "Fitted"
        :not_invented => "{pounds(invention.price)}, from {invention.year}"
        :needs(other) => "Needs {other.label.lower_ascii()}"
        :short_by(amount) => "{pounds(invention.price)}: {pounds(amount)} short"
      }
    </span>
  }
}

// Nothing else on the page says when a comfort is rung for, or why the guests won't pay for it.
view Unprovided(comfort: Comfort) {
  if game.current.household.can_provide(comfort) { return }
  <p class="unprovided">
    "Guests won't pay for this, as there's no {staff.who_can_do(comfort.chore)}"
    if comfort.chore != :laundry {
      " on duty between {clock.hour_text(comfort.from)} and {clock.hour_text(comfort.to)}"
    }
    "."
  </p>
}

view Boast(comfort: Comfort) {
  if not game.current.on_offer().has(comfort) { return }
  <div class="boast">
    <label>
      <input
        type="checkbox"
        aria-describedby="boast-{comfort.name}"
        checked={game.current.brochure == comfort}
        on.change={game.set_brochure(if checked { comfort } else { none })}
      />
      "Put {comfort.label.lower_ascii()} in the brochure"
    </label>
    <p id="boast-{comfort.name}">
      "For {pounds(accounts.cost_of_brochure)}, "
      if game.current.household.can_provide(comfort) {
        "it adds {2 * comfort.worth} pence this year, not {comfort.worth}, for each guest whose habit isn't settled. Then it's settled for"
      } else {
        "it adds nothing this year, as the staff can't provide it. It still settles the habit of"
      }
      " all who stay and have had it, so they'll ring for it in full and pay half."
    </p>
  </div>
}

fn expectation(comfort: Comfort) -> Text {
  count = game.current.expecting(comfort)
  if count == 0 { return "nobody expects it yet." }
  "{count} of {game.current.regulars.size} regulars {if count == 1 { "expects" } else { "expect" }} it."
}

pub view Courtesies() {
  <p class="advice">
    "Guests pay more for these. If you withdraw one, those who've had it go on ringing for it, and stop paying."
  </p>
  <ul class="catalog">
    for courtesy in comforts.courtesies { <CourtesyRow courtesy={courtesy}/> }
  </ul>
}

view CourtesyRow(courtesy: Comfort) {
  is_offered = game.current.courtesies.has(courtesy)

  <li class="courtesy" class.fitted={is_offered}>
    <svg class="emblem" viewBox="-15 -15 30 30" aria-hidden="true">
      <Prop chore={courtesy.chore}/>
    </svg>
    <h3>{courtesy.label}</h3>
    <input
      type="checkbox"
      role="switch"
      aria-label="Offer {courtesy.label.lower_ascii()}"
      checked={is_offered}
      on.change={game.set_offered(courtesy, checked)}
    />
    <p>
      "Adds {courtesy.worth} pence a night while it's new, and in time {courtesy.weekly} bells a week from each guest."
    </p>
    <p class="lesson">"Work for any {staff.who_can_do(courtesy.chore)}; {expectation(courtesy)}"</p>
    <Unprovided comfort={courtesy}/>
    <Boast comfort={courtesy}/>
  </li>
}
