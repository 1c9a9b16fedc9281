// Finds room on the map for each note, near what it points at and clear of what matters.
import ../rules/farm
import ../rules/geometry { Line, Point }
import ../rules/shape { Shape }
import ../rules/survey { Survey }
import ../words/notes { Note }
import ./place_names

// Any more would bury the map. The field book lists every fault.
const max_notes = 6

pub const line_height = 18
pub const padding = 6
const letters_per_line = 25

// Text isn't measured, so this is a generous average.
const letter_width = 7

pub data Area { left: Int, top: Int, right: Int, bottom: Int }

pub data Placed { note: Note, lines: List<Text>, area: Area, is_at_marker: Bool }

// What a note must not cover, and what it would rather not.
data Clutter { reserved: List<Area>, lines: List<Line> }

const scenery = farm.obstacles.map(it => bounds(it.shape))
  + [bounds(farm.pond)]
  + place_names.all.map(name => around(name.at, name.text.size * 4, 9))

const scale_and_north = [around(Point(135, 775), 120, 20), around(Point(1168, 40), 15, 30)]

pub fn lay_out(notes: [Note], survey: Survey) -> List<Placed> {
  markers = farm.corners.map(it => it.at) + survey.stations.map(it => it.at)
  marked = markers + notes.map(it => it.target)
  var clutter = Clutter {
    reserved: marked.map(point => around(point, 24, 24)) + scale_and_north,
    lines: survey.legs.map(it => it.shot.line) + survey.corners.filter_map(it => it.shot?.line),
  }

  var placed = List<Placed>()
  for note in notes {
    if placed.size == max_notes { break }
    lines = wrap(note.body)
    free = areas_for(note, lines).filter(area => not clutter.reserved.any(it => it.overlaps(area)))
    area = free.min_by(it => clutter.cost(it, note.target)) else continue
    clutter.reserved.push(area.grown(6))
    clutter.lines.push(area.leader_to(note.target))
    placed.push(Placed { note, lines, area, is_at_marker: markers.has(note.target) })
  }

  placed
}

fn wrap(text: Str) -> List<Text> {
  var lines = List<Text>()
  for word in text.split(' ') {
    if edit lines.last() is some(line)
        and line.char_count() + word.char_count() < letters_per_line {
      line.add(" {word}")
    } else {
      lines.push(word)
    }
  }

  lines
}

// Places on the map that the note would fit in, on rings round its target.
fn areas_for(note: Note, lines: [Text]) -> List<Area> {
  longest = max(lines.map(it => it.char_count()).max() else 0, note.title.char_count() + 3)
  half_width = longest * letter_width / 2 + padding
  half_height = (lines.size + 1) * line_height / 2 + padding
  var areas = List<Area>()
  for gap in [55.0, 80.0, 115.0, 160.0] {
    for degrees in 0..360 by 20 {
      across = note.target.toward(F64(degrees), gap + F64(half_width))
      down = note.target.toward(F64(degrees), gap + F64(half_height))
      x = across.x.clamp(half_width + 12, farm.width - half_width - 12)
      areas.push(around(Point(x, down.y), half_width, half_height))
    }
  }

  areas.filter(
    it => it.top >= 6 and it.bottom <= farm.height - 6 and it.leader_to(note.target).feet() >= 45
  )
}

// The cost is in feet of leader that it would be worth drawing to avoid the clutter.
fn Clutter.cost(self, area: Area, target: Point) -> Int {
  (leader, outline) = (area.leader_to(target), area.shape())
  lines_covered = @lines.count(line => outline.first_touch(line) is not none)
  crossed = @reserved.count(it => it.is_crossed_by(leader))
  leader.feet() + 150 * lines_covered + 120 * scenery.count(it => it.overlaps(area)) + 200 * crossed
}

pub fn Area.leader_to(self, target: Point) -> Line {
  Line(Point(target.x.clamp(@left, @right), target.y.clamp(@top, @bottom)), target)
}

fn Area.overlaps(self, other: Area) -> Bool {
  @left <= other.right and other.left <= @right and @top <= other.bottom and other.top <= @bottom
}

fn Area.is_crossed_by(self, line: Line) -> Bool { @shape().first_touch(line) is not none }

fn Area.grown(self, by: Int) -> Area {
  Area { left: @left - by, top: @top - by, right: @right + by, bottom: @bottom + by }
}

fn Area.shape(self) -> Shape {
  Shape([Point(@left, @top), Point(@right, @top), Point(@right, @bottom), Point(@left, @bottom)])
}

fn around(middle: Point, half_width: Int, half_height: Int) -> Area {
  (x, y) = (middle.x, middle.y)
  Area {
    left: x - half_width,
    top: y - half_height,
    right: x + half_width,
    bottom: y + half_height,
  }
}

fn bounds(shape: Shape) -> Area {
  (xs, ys) = (shape.vertices().map(it => it.x).sorted(), shape.vertices().map(it => it.y).sorted())
  Area { left: xs[0], top: ys[0], right: xs[xs.size - 1], bottom: ys[ys.size - 1] }
}
