// The focus on the map's markers. The station that has it has the keys, since Delete and the arrow
// keys act on that one.
import browser
import page
import ./hand
import ./rules/plan { Letter, Plan }

const id_prefix: HtmlName = "station-"

// Whether the next marker to get the focus is one that a click or a tap has just added.
var is_owed_to_press = false

pub fn marker_id(letter: Letter) -> HtmlName { "{id_prefix}{letter}" }

// This doesn't look for `:focus`, which nothing matches while the tab is in the background.
pub fn holder() -> Letter? {
  id = try document.active_element?.id
  Letter.of(try (try id.strip_prefix(id_prefix)).to_int())
}

// This doesn't scroll, since a finger may be on the map. With no such station, the map's frame
// takes the keys, as it does when a marker is removed.
pub action give_to(letter: Letter?) {
  restart if running

  await next_draw()
  marker = if letter is some(it) { document.query_selector("#{marker_id(it)}") } else { none }
  (marker else document.element(".zoomable-frame")).focus(prevent_scroll: true)
}

// This does scroll, since on a phone the Add button can be a long way below the new station.
pub fn give_to_added(letter: Letter) { Window.focus(marker_id(letter)) }

// The same station keeps them if it has a new letter.
pub fn follow(earlier: Plan, now: Plan) {
  was = holder() else return
  letter = now.letter_to_follow(was, earlier)
  if letter != was { give_to(letter) }
}

pub fn set_owed_to_press(is_owed: Bool) { @is_owed_to_press = is_owed }

// A marker calls this as it gets the focus. The map pans to it only if the keyboard brought it, and
// so never slides from under a press. `:focus-visible` isn't enough to tell, since the browser can
// credit the keyboard with a station that a finger added or is holding.
pub fn arrive(pan: fn()) {
  is_by_press =
    @is_owed_to_press or hand.carried is not none or not page.exists("#map :focus-visible")
  @is_owed_to_press = false
  if not is_by_press { pan() }
}
