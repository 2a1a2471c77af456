// The beadle and the children, as they go round the map.
import ../play/current
import ../play/marching
import ../play/preview
import ../rules/children { Child }
import ../rules/route
import ./paths

// Each figure has its feet at the origin. A child's smock takes the colour of `--smock`.
pub view ChildFigure() {
  <g class="figure">
    <path class="limbs" d="M-1.6-3v3M1.6-3v3"/>
    <path class="smock" d="M-4.5-3-2-11h4l2.5 8Z"/>
    <circle class="face" cy="-13.5" r="3.2"/>
    <path class="hair" d="M-3.3-13.5a3.3 3.4 0 1 1 6.6-.3q-3.6 0-4.6-1.4Z"/>
  </g>
}

pub view BeadleFigure() {
  <g class="figure">
    <path class="limbs" d="M-2-4v4M2-4v4"/>
    <path class="coat" d="M-6-4-3.5-17h7L6-4Z"/>
    <path class="braid" d="M0-16v11"/>
    <circle class="face" cy="-20" r="3.6"/>
    <path class="hat" d="M-7-22h14l-3.5-1.5-.7-4h-5.6l-.7 4Z"/>
    <g class="wand"><path d="M2-13l5 1"/><path class="willow" d="M6-8 12-31"/></g>
  </g>
}

pub view Walkers() {
  for index, child in current.walk.children {
    <Follower child={child} place={index} is_away={preview.is_away(child)}/>
  }
  <g class="beadle" transform="translate({paths.pair(position_behind(17.0))})">
    <g class="enlarged"><BeadleFigure/></g>
  </g>
}

fn position_behind(distance: F64) -> route.Vector {
  route.position(current.walk.border, marching.procession.along - distance)
}

view Follower(child: Child, place: Int, is_away: Bool) {
  <g transform="translate({paths.pair(position_behind(33.0 + 12.0 * F64(place)))})">
    <g class="follower enlarged child-{child.prospect.name}" class.away={is_away}><ChildFigure/></g>
  </g>
}
