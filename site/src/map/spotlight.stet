// Shades the ground that can't be seen from the chosen station or corner.
import ../rules/farm
import ../rules/geometry { Point }
import ../rules/sight { Conditions }
import ../rules/viewshed
import ./drawing { outline }

pub view Spotlight(eye: Point, conditions: Conditions) {
  live lit = outline(viewshed.seen_from(eye, conditions))

  <g class="spotlight" aria-hidden="true">
    <path class="shade" d="M0 0H{farm.width}V{farm.height}H0ZM{@lit}Z"/>
    <polygon class="lit" points={@lit}/>
    <circle class="reach" cx={eye.x} cy={eye.y} r={conditions.range}/>
  </g>
}
