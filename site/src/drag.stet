// Dragging a station, from picking it up to setting it down.
import ./choice
import ./desk
import ./hand
import ./rules/farm
import ./rules/geometry { Point }
import ./rules/plan { Letter }
import ./saves

// Returns the letter that the station has now, if it's still there.
pub fn pick_up(shown: Letter) -> Letter? {
  letter = try saves.catch_up_with_station(shown)
  choice.choose(:station(letter))
  hand.hold(saves.settled.find(letter))
  letter
}

// Over another station, the carried one waits at its last good place.
pub fn carry_to(point: Point) {
  station = hand.carried else return
  var trial = copy saves.settled
  trial.move(station.letter, farm.open_ground_near(point)) catch _ { return }
  hand.hold(trial.find(station.letter))
}

pub fn set_down() {
  station = copy (hand.carried else return)
  hand.put_back()
  saves.settle_station(station.letter, (it, letter) => {
    if it.find(letter)?.at != station.at { it.move(letter, station.at) }
  }) catch refusal {
    desk.refuse(refusal)
  }
}
