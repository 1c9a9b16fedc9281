// Turns what a mouse or a finger does on the map into changes to the plan.
import page
import extra/gestures
import ../desk
import ../drag
import ../hand
import ../keys
import ../rules/farm
import ../rules/geometry { Point }
import ../rules/plan { Letter, Station }

// The pointer that carries a station, and how far the station's middle is from it, so that the
// station doesn't jump when it's picked up by its edge.
data Grip { pointer: Int, east: Int, south: Int }

// A click or a tap may slip by this many pixels, and still not be a drag.
const slip = 6.0

var grip: Grip? = none

// Where on the screen the station was pressed, until the press turns into a drag.
var click_at: (F64, F64)? = none

var finger_on_corner: Int? = none
var ground_presses = gestures.Pointers.new()

// The station that a click or a tap has added, until it gets the focus.
var just_added: Letter? = none

pub fn press_station(station: Station, event: PointerEvent) {
  press_marker(event)
  letter = take_hold(station, event)

  // The browser gives the keys to the marker that a mouse presses. That won't do if the press chose
  // no station, or one with a new letter, and it doesn't happen for a finger that drags.
  if letter != station.letter or event.touch or event.pen {
    event.prevent_default()
    if letter is not none { keys.give_to(letter) }
  }
}

// Returns the letter of the station that the press has picked up, if any.
fn take_hold(station: Station, event: PointerEvent) -> Letter? {
  if event.button != 0 or hand.carried is not none { return none }

  at = point_under(event)
  @grip = Grip { pointer: event.id, east: station.at.x - at.x, south: station.at.y - at.y }
  @click_at = (event.client_x, event.client_y)
  drag.pick_up(station.letter)
}

pub fn press_corner(event: PointerEvent) {
  press_marker(event)
  if event.touch { @finger_on_corner = event.id }
}

fn press_marker(event: PointerEvent) {
  // Otherwise the map would pan too.
  event.stop_propagation()

  // A finger that's already on the ground is now one of two, and so isn't a tap.
  @ground_presses = gestures.Pointers.new()
}

pub fn press_ground(event: PointerEvent) {
  is_marker_held = hand.carried is not none or @finger_on_corner is not none
  if event.button == 0 and not is_marker_held { @ground_presses.press(event) }
}

pub fn move(event: PointerEvent) {
  _ = @ground_presses.move(event)
  if @grip is some(grip) and grip.pointer == event.id {
    if @click_at is some((x, y)) {
      if (event.client_x - x).hypot(event.client_y - y) <= slip { return }
      @click_at = none
      if hand.carried?.is_pinned == true { desk.refuse(:pinned) }
    }

    at = point_under(event)
    drag.carry_to(Point.nearest(F64(at.x + grip.east), F64(at.y + grip.south)))
  }
}

pub fn lift(event: PointerEvent) {
  if release(event) { drag.set_down() }
  if @ground_presses.lift(event) { @just_added = desk.add_station(at: point_under(event)) }
}

pub fn cancel(event: PointerEvent) {
  if release(event) { hand.put_back() }
  @ground_presses.cancel(event)
}

// A marker asks this as it gets the focus, so that the map never slides from under a press. The
// browser's answer isn't enough, since it can credit the keys with a station that a finger added or
// is holding.
pub fn gave_focus() -> Bool {
  @just_added.take() is not none
    or hand.carried is not none
    or not page.exists("#map :focus-visible")
}

// Returns whether this pointer had a grip on a station.
fn release(event: PointerEvent) -> Bool {
  if @finger_on_corner == event.id { @finger_on_corner = none }
  if @grip?.pointer != event.id { return false }
  @grip = none
  true
}

// The map is measured each time, since it may have been zoomed or scrolled.
fn point_under(event: PointerEvent) -> Point {
  box = page.rect("#map") else panic("the map is always drawn")
  feet_per_pixel = F64(farm.width) / box.width
  Point.nearest(
    (event.client_x - box.x) * feet_per_pixel,
    (event.client_y - box.y) * feet_per_pixel,
  )
}
