// The base map. None of it depends on the plan, and the style sheet dresses it for the season.
import ../rules/farm
import ../rules/road
import ../rules/sight { Obstacle }
import ./drawing { Tree, outline }
import ./place_names

const trees = farm.obstacles.filter(it => it.kind == :trees).flat_map(drawing.trees_in)
const boundary = outline(farm.parcel.vertices())

const road_path = road.center_line
  .map(it => "M{outline([it.from])}C{outline([it.first, it.second, it.to])}")
  .join("")

pub view Ground() {
  <g aria-hidden="true">
    <rect class="surroundings" width={farm.width} height={farm.height}/>
    <polygon class="parcel" points={boundary}/>
    <Fields/>
    <Contours/>
    <path class="brook" d="M965 490C1010 530 1050 510 1085 545S1150 560 1200 610"/>
    <polygon class="pond" points={outline(farm.pond.vertices())}/>
    <g class="verge"><Roads/></g>
    <g class="paving"><Roads/></g>
    <polygon class="boundary" points={boundary}/>
    for obstacle in farm.obstacles key obstacle.name { <Footprint obstacle={obstacle}/> }
    for i, tree in trees key i { <TreeSymbol tree={tree} index={i}/> }
    <ScaleAndNorth/>
  </g>
}

pub view PlaceNames() {
  <g aria-hidden="true">
    for name in place_names.all {
      <text class="place-name" x={name.at.x} y={name.at.y}>{name.text}</text>
    }
  </g>
}

view Fields() {
  <defs>
    <pattern
      id="furrows"
      width="9"
      height="9"
      patternUnits="userSpaceOnUse"
      patternTransform="rotate(-5)"
    >
      <path class="furrow" d="M4 0V9"/>
    </pattern>
    <pattern
      id="stubble"
      width="18"
      height="12"
      patternUnits="userSpaceOnUse"
      patternTransform="rotate(8)"
    >
      <path class="furrow" d="M0 3h7M9 9h7"/>
    </pattern>
  </defs>
  <Field points="474,116 562,106 712,113 708,300 490,318" is_plowed={true}/>
  <Field points="112,372 430,416 418,500 180,472 116,464 100,402" is_plowed={false}/>
  <Field points="318,130 430,118 440,372 290,350 340,230" is_plowed={false}/>
  <Field points="625,560 835,538 845,655 1020,610 1006,675 622,692" is_plowed={true}/>
}

view Field(points: Literal, is_plowed: Bool) {
  <polygon class="field" points={points}/>
  <polygon class={if is_plowed { "plowed" } else { "mown" }} points={points}/>
}

view Contours() {
  <g class="contours">
    <path d="M0 95C90 40 210 70 300 0"/>
    <path d="M0 210C130 130 300 170 400 90S470 20 500 0"/>
    <path d="M0 330C150 250 330 330 480 220S640 60 720 0"/>
    <path d="M0 500C160 420 320 490 470 400S650 260 760 190 940 60 1010 0"/>
    <path d="M0 640C200 600 380 680 560 590S720 400 860 330 1100 230 1200 140"/>
    <path d="M520 800C640 740 760 680 790 560S850 400 980 385 1130 370 1200 320"/>
    <path d="M860 800C900 720 1010 700 1060 640S1160 680 1200 720"/>
  </g>
}

view Roads() {
  <path class="lane" d="M565 750C560 690 592 640 590 570S606 490 600 455"/>
  <path class="road" d={road_path} style.--paving="{road.paving_width}px"/>
}

view Footprint(obstacle: Obstacle) {
  <polygon class="footprint {obstacle.kind.name}" points={outline(obstacle.shape.vertices())}/>
  if obstacle.kind == :building and drawing.shaded_slope(obstacle.shape) is some(slope) {
    <polygon class="slope" points={outline(slope)}/>
  }
}

view TreeSymbol(tree: Tree, index: Int) {
  <g transform="translate({tree.at.x} {tree.at.y}) rotate({index * 67}) scale({F64(tree.radius) / 10.0})">
    <path
      class="branches"
      d="M0 0 0-8.5M0-4-2.5-7M0-5 2.5-7.5M0 0 8-2.5M4-1.2 6-5M5-1.5 8 1M0 0 5 7M2.5 3.5 6.5 4.5M0 0-5 6.5M-2.5 3.2-1.5 8M0 0-8-3M-4-1.5-8 1.5M-5-2-6-5.5"
    />
    <path
      class="crown shade-{index % 3}"
      style.transition-delay="{tree.at.x / 5}ms"
      d="M0-9A5 5 0 0 1 6.4-6.4 5 5 0 0 1 9 0 5 5 0 0 1 6.4 6.4 5 5 0 0 1 0 9 5 5 0 0 1-6.4 6.4 5 5 0 0 1-9 0 5 5 0 0 1-6.4-6.4 5 5 0 0 1 0-9"
    />
  </g>
}

view ScaleAndNorth() {
  <g class="scale" transform="translate(30 782)">
    <path d="M0-6V0H200V-6M100 0V-6"/>
    <text x="0" y="-11">"0"</text>
    <text x="200" y="-11">"200 ft"</text>
  </g>
  <g class="scale" transform="translate(1168 62)">
    <path d="M0 0V-26M-5-17 0-27 5-17"/>
    <text y="-32">"N"</text>
  </g>
}
