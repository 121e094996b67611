// The browser's slider, except that a touch which scrolls the page leaves it alone. The browser
// moves the knob as soon as a finger lands, before it knows what that finger is for.
import browser

type Finger = away | undecided(may_tap: Bool) | dragging(from: Int) | scrolling

pub view Slider(position: Int, min: Int, max: Int, on.slide: Int, ...input) {
  var finger = Finger.away
  var landed_at = (0.0, 0.0)

  // Where the knob goes if the finger is lifted without having scrolled or dragged.
  var tapped: Int? = none

  // A touch that can't be canceled has landed on a page that's still gliding, to stop it.
  fn land(touch: EventHandle) {
    @finger = :undecided(browser.event_of(touch)?.cancelable == true)
  }

  fn follow(event: PointerEvent) {
    is_sideways = (event.client_x - @landed_at.0).abs() > (event.client_y - @landed_at.1).abs()
    if @finger is :undecided(_) and is_sideways { @finger = :dragging(position) }
  }

  fn move_knob(wanted: Int) {
    @tapped = if @finger == :undecided(true) { wanted } else { none }
    if @finger is :away | :dragging(_) { on.slide(wanted) }
  }

  // A swipe up or down isn't a tap, even if the page didn't scroll.
  fn lift(event: PointerEvent) {
    wanted = @tapped.take() else return
    if (event.client_y - @landed_at.1).abs() <= event.height { on.slide(wanted) }
  }

  // The browser has taken the touch to scroll with, though it may go on moving the knob.
  fn give_way() {
    if @finger is :dragging(from) and from != position { on.slide(from) }
    if @finger != :away { @finger = :scrolling }
    @tapped = none
  }

  <input
    type="range"
    min={min}
    max={max}
    value={position}
    on.input={move_knob(value)}
    on.pointerdown={@landed_at = (event.client_x, event.client_y)}
    on.pointermove={follow(event)}
    on.pointerup={lift(event)}
    on.pointercancel={give_way()}
    on.touchstart={land(event.handle)}
    on.touchend={@finger = :away}
    on.touchcancel={@finger = :away}
    ...
  />
}
