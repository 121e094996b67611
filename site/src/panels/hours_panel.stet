// The chart of the hours, beside an account of where one year's savings went.
import icons { Icon }
import ../game
import ../rules/accounts { Year }
import ../rules/hours { Hours, Use }
import ./hours_chart { HoursChart }

const new_work = [Use.more_often, :more_laundry, :new_comforts, :machines]

pub view HoursPanel() {
  var shows_waiting = false
  var picked: Int? = none
  live uses = Use.all.filter(use => use != :waiting or @shows_waiting)
  live chosen = game.history.first_where(year => year.number == @picked) else game.history.last()

  task follow_the_year {
    restart on game.year

    @picked = none
  }

  year = @chosen else return

  <div class="hours">
    <div class="chart">
      <header>
        <h2>"Hours of work in a week"</h2>
        <label>
          <input type="checkbox" role="switch" checked={edit @shows_waiting}/>"Show waiting"
        </label>
      </header>
      <div class="scroller">
        <HoursChart
          years={game.history}
          uses={@uses}
          chosen={year.number}
          on.choose={@picked = value}
        />
      </div>
      <Key uses={@uses}><li class="dashed">"The errands of 1890, if done by hand"</li></Key>
    </div>
    <Savings year={year} on.choose={@picked = value}/>
  </div>
}

pub view Key(uses: [Use], children: view()) {
  <ul class="key">
    for use in uses { <li class="use-{use.name}">{use.label}</li> }
    children()
  </ul>
}

view Savings(year: Year, on.choose: Int) {
  spent = year.hours.rounded()
  scale = max(spent.saved(), max(spent.added(), 1))
  has_year_at = [-1, 1].map(step => game.history.any(other => other.number == year.number + step))

  <div class="savings">
    <header>
      <h2>
        "In {year.number}"if year.number == game.year { ", as planned" }
      </h2>
      <button
        class="small ghost icon"
        aria-label="Earlier year"
        disabled={not has_year_at[0]}
        on.click={on.choose(year.number - 1)}
      >
        <Icon name={icons.chevron_left}/>
      </button>
      <button
        class="small ghost icon"
        aria-label="Later year"
        disabled={not has_year_at[1]}
        on.click={on.choose(year.number + 1)}
      >
        <Icon name={icons.chevron_right}/>
      </button>
    </header>
    <p class="headline">{headline(spent)}</p>
    if spent.saved() > 0 or spent.added() > 0 {
      <ul>
        for use in new_work {
          <Share label={use.label} kind={use.name} hours={spent.spent_on(use)} scale={scale}/>
        }
        if spent.spared() >= 0 {
          <Share label="Really saved" kind="spared" hours={spent.spared()} scale={scale}/>
        } else {
          <Share label="More work than before" kind="extra" hours={-spent.spared()} scale={scale}/>
        }
      </ul>
    }
    if year.hours.courtesies > 0 {
      <p class="courtesy-hours use-courtesies">
        <span>{Use.courtesies.label}</span>
        <strong>"{spent.courtesies} h"</strong>
        <small>"No invention brought these, so they aren't counted as new work."</small>
      </p>
    }
    <p class="waiting-hours">
      "The staff also spend {spent.waiting.with_noun("hour", "hours")} waiting for a bell."
    </p>
  </div>
}

fn headline(spent: Hours) -> Text {
  by_hand = spent.by_hand.with_noun("hour", "hours")
  if spent.saved() == 0 {
    return "The old errands take {by_hand} a week. No invention saves any of them."
  }

  "By hand, the old errands would take {by_hand} a week. Inventions save {spent.saved()}, and this is where they go."
}

view Share(label: Str, kind: Literal, hours: Int, scale: Int) {
  <li class="share use-{kind}">
    <span>{label}</span>
    <strong>"{hours} h"</strong>
    <span class="bar" style.width="{100 * hours / scale}%"></span>
  </li>
}
