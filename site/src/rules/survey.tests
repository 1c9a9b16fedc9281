import ./plan { Plan }
import ./sight { Range }

pub fn survey_of(points: [Point], season: Season = :winter, range: Range = 500) -> Survey {
  conditions = Conditions { season, range }
  Survey(Plan.through(points, conditions).stations, conditions)
}

// These three are in the open field north of the barns.
const field = [Point(520, 200), Point(680, 200), Point(600, 300)]

test "it takes three stations to close a loop" {
  surveys = [0, 1, 2, 3].map(count => survey_of(field[..count]))
  expect surveys.map(it => it.is_closed) == [false, false, false, true]
  expect surveys.map(it => it.legs.map(leg => leg.name()).join(" "))
    == ["", "", "A–B", "A–B B–C C–A"]
  expect surveys[0].unseen().size == 8
}

test "the leg back to the first station has to be clear too" {
  survey = survey_of([Point(560, 300), Point(380, 400), Point(560, 470)])
  expect not survey.is_closed
  expect survey.broken_legs().map(leg => leg.name()) == ["C–A"]
}

test "a leg has to be within the range" {
  points = [Point(100, 30), Point(601, 30), Point(350, 70)]
  expect not survey_of(points, range: 500).is_closed
  expect survey_of(points, range: 501).is_closed
}

test "a corner is covered at exactly the range, by a station that's in no loop" {
  expect survey_of([Point(560, 290)], range: 200).corners[1].is_covered()
  expect not survey_of([Point(560, 291)], range: 200).corners[1].is_covered()
}

test "a far station covers a corner that a near one can't see for leaves" {
  points = [Point(880, 250), Point(1150, 400)]
  expect survey_of(points).corners[2].shot?.station.name() == "A"
  expect survey_of(points, season: :summer).corners[2].shot?.station.name() == "B"
  expect not survey_of(points[..1], season: :summer).corners[2].is_covered()
}

test "in the chief's own plan, a line that passes 10 inches from the hay barn is clear" {
  survey = survey_of([Point(320, 400)], season: each(Season.all), range: 400)
  expect survey.corners[0].is_covered() and survey.corners[0].shot?.line.feet() == 331
}

test "in the chief's own plan, three stations in a row can close" {
  row = [Point(640, 680), Point(640, 80), Point(640, 320)]
  survey = survey_of(row, season: :summer, range: 600)
  expect survey.is_closed and survey.unseen().is_empty()
}

test "the spare station is never a pinned one" {
  points = [Point(320, 440), Point(640, 200), Point(780, 320), Point(960, 440), Point(640, 680)]
  cases: List<(List<Int>, Text?)> = [([2], "D"), ([3], "C"), ([2, 3], none)]
  (pins, spare) = each(cases)
  var planned = Plan.through(points, Conditions { season: :winter, range: 400 })
  for letter in pins { planned.set_pinned(letter, true) }
  expect Survey(planned.stations, planned.conditions).spare_station()?.name() == spare
}
