// Helpers that read the page back. The figures that the page tests expect were worked out apart
// from this program, by crossing each line with each edge of each footprint.
import test_tabs { BrowserTab, css }

pub const season_switch = "Summer, leaves on"

pub fn text_of(tab: BrowserTab, selector: Str) -> Text { tab.texts(css(selector)).join(" | ") }

pub fn path_of(tab: BrowserTab, selector: Str) -> Text? {
  tab.attribute(css("#map {selector}"), "d")
}

// Where something is on the map, such as "410 320".
pub fn place_of(tab: BrowserTab, selector: Str) -> Text {
  transform = tab.attribute(css("#map {selector}"), "transform") else panic("it has no place")
  transform.replace("translate(", "").replace(")", "")
}

// Each station's letter and place, in the order of the loop.
pub fn stations_on(tab: BrowserTab) -> List<Text> {
  tab.texts(css(".station")).map(name => "{name} {place_of(tab, "#station-{name[0] - 'A'}")}")
}

pub const draft: List<Text> = ["A 410 320", "B 660 235", "C 930 395", "D 810 670", "E 545 655"]
