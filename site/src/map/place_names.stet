// The names that are printed on the ground.
import ../rules/geometry { Point }

// `at` is the middle of the name.
pub data PlaceName { key text: Text, at: Point }

pub const all: List<PlaceName> = [
  PlaceName { text: "Dairy barn", at: Point(545, 350) },
  PlaceName { text: "Silo", at: Point(702, 368) },
  PlaceName { text: "Hay barn", at: Point(240, 280) },
  PlaceName { text: "Machine shed", at: Point(740, 492) },
  PlaceName { text: "Farmhouse", at: Point(535, 490) },
  PlaceName { text: "Cedar hedge", at: Point(460, 263) },
  PlaceName { text: "Holly hedge", at: Point(895, 582) },
  PlaceName { text: "Yew hedge", at: Point(200, 325) },
  PlaceName { text: "Woodlot", at: Point(1032, 305) },
  PlaceName { text: "Orchard", at: Point(285, 645) },
  PlaceName { text: "Old oak", at: Point(745, 578) },
  PlaceName { text: "Willow", at: Point(1016, 499) },
  PlaceName { text: "Pond", at: Point(930, 472) },
  PlaceName { text: "Tamarack Road", at: Point(440, 745) },
]
