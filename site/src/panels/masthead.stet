// The bar across the top: the year, the money, the reputation, and the way on to next year.
import icons { Icon }
import ../commands
import ../game
import ../rules/accounts { pounds }
import ../rules/chronicle { first_year, last_year }
import ../rules/guests { Goodwill }

// Presses closer than this are one gesture. The browser's own count of clicks won't do, since it
// can take a double tap for two single ones.
const double_press_ms = 900.0

pub view Masthead() {
  var pressed_at: F64? = none

  // Enter and Space send a click whose count is 0, and each of those stands alone.
  fn move_on(press: PointerEvent) {
    if press.click_count > 0 {
      previous = replace(edit @pressed_at, press.time_stamp)
      if previous is some(time) and press.time_stamp - time < double_press_ms { return }
    }

    if game.is_over { commands.start_again() } else { commands.close_year() }
  }

  <header class="masthead">
    <h1><Icon name={icons.bell_ring}/>"Every Bell at Once"</h1>
    <dl>
      <div>
        <dt>
          if game.is_over {
            "Closed"
          } else {
            "Year {game.year - first_year + 1} of {last_year - first_year + 1}"
          }
        </dt>
        <dd class="year">{game.year}</dd>
      </div>
      <div><dt>"In hand"</dt><dd class="cash">{pounds(game.current.in_hand())}</dd></div>
      <div>
        <dt>"Reputation"</dt>
        <dd class="reputation"><Stars reputation={game.current.reputation()}/></dd>
      </div>
    </dl>
    if game.is_over {
      <button class="close-year" on.click={move_on(event)}>"Start again"</button>
    } else {
      <button class="close-year" on.click={move_on(event)}>
        "Close the year"<Icon name={icons.arrow_right}/>
      </button>
    }

    // The bar stays in sight, so this is seen even if a reload keeps the page scrolled down.
    if game.is_save_lost {
      <p class="alert warning lost-save" role="alert">
        "Your saved game couldn't be read, so a new one has begun."
      </p>
    }
  </header>
}

pub view Stars(reputation: Goodwill) {
  stars = accounts.stars(reputation)

  <span
    role="img"
    aria-label="{stars} of 5 stars"
    data-tip="{reputation} out of 100. Five stars take 90."
  >
    "{"★".repeat(stars)}{"☆".repeat(5 - stars)}"
  </span>
}
