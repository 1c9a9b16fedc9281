// The part of the map that's in its frame.
import page
import extra/zoomable { Zoom, Zoomable }
import ../rules/farm
import ../rules/geometry { Point }

pub var zoom = Zoom.new()

// How far down the page was scrolled when it was last painted.
var page_top = 0

task watch_scrolling {
  // Only a zoomed map ever pans.
  run while @zoom.scale > 1.0

  loop {
    whole = page.rect("html") else panic("the page is always drawn")
    @page_top = (-whole.y).round().to_int() else panic("a position is finite")
    await Window.wait_for(["scroll"])
  }
}

pub view Viewport(children: view()) {
  <Zoomable label="Map of the farm" zoom={edit @zoom} most={4.0}>children()</Zoomable>
}

// Pans, if it has to, to show all of a marker. Its radius is in the units of its own drawing.
pub fn show(id: Str, middle: Point, radius: Int) {
  if @zoom.scale == 1.0 { return }

  reach = F64(radius + 2) * feet_per_marker_unit()
  x = pan(@zoom.x, middle.x, reach, farm.width)
  y = pan(@zoom.y, middle.y, reach, farm.height)
  if (x, y) == (@zoom.x, @zoom.y) { return }
  @zoom = Zoom.new(scale: @zoom.scale, x: x, y: y)

  // In giving it the focus, the browser may have just scrolled the page to where the marker was.
  Window.scroll("html", 0, @page_top)
  Window.scroll_into_view(id)
}

// This works along one side of the map. `center` and the result are shares of that side.
fn pan(center: F64, middle: Int, reach: F64, side: Int) -> F64 {
  (target, half_view) = (F64(middle) / F64(side), 0.5 / @zoom.scale)
  half_marker = reach / F64(side)

  // A marker that's out of sight goes to the middle. One that's at the edge just pushes it along.
  is_hidden = (target - center).abs() > half_view + half_marker
  leeway = if is_hidden { 0.0 } else { half_view - half_marker }
  center.clamp(target - leeway, target + leeway).clamp(half_view, 1.0 - half_view)
}

// This is `--mark` in map.css.
fn feet_per_marker_unit() -> F64 {
  unzoomed = if Window.matches_media("(max-width: 44rem)") { 2.4 } else { 1.0 }
  unzoomed / @zoom.scale
}
