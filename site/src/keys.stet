// Delete and the arrow keys act on the station that has the focus.
import browser
import ./rules/plan { Letter, Plan }

// This doesn't look for `:focus`, which nothing matches while the tab is in the background.
pub fn holder() -> Letter? {
  id = try document.active_element?.id
  Letter.of(try (try id.strip_prefix("station-")).to_int())
}

// With no such station, the map's frame takes them, as it does when a marker is removed. Unlike
// `Window.focus`, this doesn't scroll the map from under a finger.
pub action give_to(letter: Letter?) {
  restart if running

  await next_draw()
  marker = if letter is some(it) { document.query_selector("#station-{it}") } else { none }
  (marker else document.element(".zoomable-frame")).focus(prevent_scroll: true)
}

// The same station keeps them if it has a new letter.
pub fn follow(earlier: Plan, now: Plan) {
  was = holder() else return
  letter = now.letter_to_follow(was, earlier)
  if letter != was { give_to(letter) }
}
