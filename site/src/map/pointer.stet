// Turns what a mouse or a finger does on the map into changes to the plan.
import page
import extra/gestures
import ../desk
import ../drag
import ../hand
import ../keys
import ../rules/farm
import ../rules/geometry { Point }
import ../rules/plan { Letter, Station }

// A click or a tap may slip by this many pixels, and still not be a drag.
const slip = 6.0

// `east` and `south` say how far the station's middle is from the pointer, so that it doesn't jump
// when it's picked up by its edge. `began_at` is in the window's pixels.
data StationPress {
  pointer: Int,
  east: Int,
  south: Int,
  began_at: (F64, F64),
  is_drag: Bool = false,
}

// What's being pressed. Several fingers can be down at once, so each kind of thing has its own var.
var on_station: StationPress? = none
var finger_on_corner: Int? = none
var on_ground = gestures.Pointers.new()

pub fn press_station(station: Station, event: PointerEvent) {
  press_marker(event)
  letter = take_hold(station, event)

  // The browser gives the keys to the marker that a mouse presses. That won't do if the press chose
  // no station, or one with a new letter, and it doesn't happen for a finger that drags.
  if letter != station.letter or event.touch or event.pen {
    event.prevent_default()
    if letter is not none { keys.give_to(letter) }
  }
}

// Returns the letter of the station that the press has picked up, if any.
fn take_hold(station: Station, event: PointerEvent) -> Letter? {
  if event.button != 0 or hand.carried is not none { return none }

  at = point_under(event)
  @on_station = StationPress {
    pointer: event.id,
    east: station.at.x - at.x,
    south: station.at.y - at.y,
    began_at: (event.client_x, event.client_y),
  }

  drag.pick_up(station.letter)
}

pub fn press_corner(event: PointerEvent) {
  press_marker(event)
  if event.touch { @finger_on_corner = event.id }
}

fn press_marker(event: PointerEvent) {
  // Otherwise the map would pan too.
  event.stop_propagation()

  // A finger that's already on the ground is now one of two, and so isn't a tap.
  @on_ground = gestures.Pointers.new()
}

pub fn press_ground(event: PointerEvent) {
  is_marker_held = hand.carried is not none or @finger_on_corner is not none
  if event.button == 0 and not is_marker_held { @on_ground.press(event) }
}

pub fn move(event: PointerEvent) {
  _ = @on_ground.move(event)
  press = copy (@on_station else return)
  if press.pointer != event.id { return }
  if not press.is_drag {
    (x, y) = press.began_at
    if (event.client_x - x).hypot(event.client_y - y) <= slip { return }
    @on_station = StationPress { ..press, is_drag: true }
    if hand.carried?.is_pinned == true { desk.refuse(:pinned) }
  }

  at = point_under(event)
  drag.carry_to(Point.nearest(F64(at.x + press.east), F64(at.y + press.south)))
}

pub fn lift(event: PointerEvent) {
  if release(event) { drag.set_down() }
  if @on_ground.lift(event) {
    added = desk.add_station(at: point_under(event))
    keys.set_owed_to_press(added is not none)
  }
}

pub fn cancel(event: PointerEvent) {
  if release(event) { hand.put_back() }
  @on_ground.cancel(event)
}

// Ends this pointer's press on a marker, and returns whether that was a station.
fn release(event: PointerEvent) -> Bool {
  if @finger_on_corner == event.id { @finger_on_corner = none }
  if @on_station?.pointer != event.id { return false }
  @on_station = none
  true
}

// The map is measured each time, since it may have been zoomed or scrolled.
fn point_under(event: PointerEvent) -> Point {
  box = page.rect("#map") else panic("the map is always drawn")
  feet_per_pixel = F64(farm.width) / box.width
  Point.nearest(
    (event.client_x - box.x) * feet_per_pixel,
    (event.client_y - box.y) * feet_per_pixel,
  )
}
