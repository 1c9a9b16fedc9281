// Why a change to the plan was refused.
import ../rules/plan { Refusal, Station }
import ./summary { listed }

pub table explain(refusal: Refusal) -> Text {
  :no_footing      => "A tripod can’t stand on a building, a hedge, the pond or the edge of the map."
  :crowded         => "Stations have to be at least {plan.min_spacing} ft apart."
  :no_letters_left => "A plan can have {plan.max_stations} stations, from A to Z."
  :pinned          => "That station is pinned. Unpin it first."
  :no_pins_left    => "A plan can have {plan.max_pins} pinned stations. Unpin another first."
}

pub fn unpin_to_reletter(pins: [Station]) -> Text {
  names = listed(pins.map(it => it.name()).sorted())
  if pins.size == 1 {
    "Relettering would change the letter of pinned station {names}. Unpin it first."
  } else {
    "Relettering would change the letters of pinned stations {names}. Unpin them first."
  }
}
