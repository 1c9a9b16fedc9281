// The notes, as they're printed on the map or listed under it.
import ../rules/geometry { Line, Point }
import ../words/notes { Note }
import ./note_layout { Placed, line_height, padding }

// The arrows are a layer of their own, so that they can pass under the place names.
pub view Leaders(placed: [Placed]) {
  <g class="annotations" aria-hidden="true">
    <marker id="arrowhead" viewBox="-9 -5 10 10" markerWidth="9" markerHeight="9" orient="auto">
      <path class="arrow" d="M-7-3.5 0 0-7 3.5"/>
    </marker>
    for it in placed key it.note.title {
      <path class="arrow leader" d={swoop(it.area.leader_to(it.note.target), it.is_at_marker)}/>
    }
  </g>
}

pub view Annotations(placed: [Placed]) {
  <g class="annotations" aria-hidden="true">
    for it in placed key it.note.title { <Annotation placed={it}/> }
  </g>
}

view Annotation(placed: Placed) {
  (note, area) = (placed.note, placed.area)
  (x, y) = (area.left + padding + 2, area.top + padding + 14)

  <g class="note {note.tone.name}">
    <rect
      x={area.left}
      y={area.top}
      width={area.right - area.left}
      height={area.bottom - area.top}
    />
    <text class="title" x={x} y={y}>{note.title}</text>
    for i, line in placed.lines key i {
      <text x={x} y={y + (i + 1) * line_height}>{line}</text>
    }
  </g>
}

// A screen reader isn't told this, since it gets every note from the list.
pub view MoreNotes(count: Int) {
  if count > 0 {
    <p class="more-notes" aria-hidden="true">
      "The map has no room for {count.with_noun("more note", "more notes")}."
    </p>
  }
}

// This is for screen readers, and for a screen that's too small to read the map's own notes.
pub view NoteList(notes: [Note]) {
  <ul class="note-list" aria-label="Notes on the map">
    for note in notes {
      <li class={note.tone.name}><b>"{note.title}."</b>" {note.body}"</li>
    }
  </ul>
}

// A path that bows to one side, as if it were drawn by hand.
fn swoop(leader: Line, is_at_marker: Bool) -> Text {
  (from, to, middle) = (leader.from, leader.to, leader.middle())
  bend = Point(middle.x + (to.y - from.y) / 4, middle.y - (to.x - from.x) / 4)

  // An arrow stops short of its target, by enough to clear a marker there.
  standoff = if is_at_marker { 22.0 } else { 10.0 }
  end = to.toward(Line(to, bend).azimuth(), standoff)
  "M{from.x} {from.y}Q{bend.x} {bend.y} {end.x} {end.y}"
}
