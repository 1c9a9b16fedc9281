// The sight lines: the loop's legs, and one shot at each corner.
import ../rules/geometry { Point }
import ../rules/survey { Shot, Survey }
import ./drawing { triangle }

pub view SightLines(survey: Survey) {
  <g aria-hidden="true">
    for coverage in survey.corners key coverage.corner.number {
      shot = coverage.shot else continue
      <g class="shot" data-corner={coverage.corner.number}><SightLine shot={shot}/></g>
    }
    for leg in survey.legs key leg.shot.station.letter {
      <g class="leg" data-from={leg.shot.station.letter}><SightLine shot={leg.shot}/></g>
    }
  </g>
}

view SightLine(shot: Shot) {
  match shot.sight {
    :clear => <path class="clear" d={segment(shot.line.from, shot.line.to)}/>
    :too_far => <path class="too-far" d={segment(shot.line.from, shot.line.to)}/>
    :blocked(strike) => {
      at = shot.line.at(strike.share)
      <path class="blocked" d={segment(shot.line.from, at)}/>
      <path class="beyond" d={segment(at, shot.line.to)}/>
      <StrikeMark at={at}/>
    }
  }
}

view StrikeMark(at: Point) {
  <g class="strike" transform="translate({at.x} {at.y})">
    <path class="halo" d="M-6-6 6 6M6-6-6 6"/>
    <path d="M-6-6 6 6M6-6-6 6"/>
  </g>
}

fn segment(from: Point, to: Point) -> Text { "M{from.x} {from.y}L{to.x} {to.y}" }

pub view LineKey() {
  <ul class="key" aria-label="Key">
    <Swatch label="Leg of the loop"><g class="leg"><path class="clear" d="M0 0H44"/></g></Swatch>
    <Swatch label="Shot to a corner"><g class="shot"><path class="clear" d="M0 0H44"/></g></Swatch>
    <Swatch label="Blocked here">
      <g class="leg">
        <path class="blocked" d="M0 0H20"/>
        <path class="beyond" d="M20 0H44"/>
        <StrikeMark at={Point(20, 0)}/>
      </g>
    </Swatch>
    <Swatch label="Out of range"><g class="leg"><path class="too-far" d="M0 0H44"/></g></Swatch>
    <Swatch label="Control point">
      <polygon class="control" points={triangle} transform="translate(22 3) scale(0.55)"/>
    </Swatch>
  </ul>
}

view Swatch(label: Str, children: view()) {
  <li><svg viewBox="0 -10 44 20" aria-hidden="true">children()</svg>{label}</li>
}
