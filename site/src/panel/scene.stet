// A close view of the procession: the landmark in hand, and the children who are there to see it.
import ../map/symbols { ChurchSymbol, LandmarkSymbol }
import ../map/walkers { BeadleFigure, ChildFigure }
import ../play/current
import ../play/preview

pub view Scene() {
  live is_struck = preview.strike is some(strike) and current.walk.strikes.has(strike)

  <svg
    class="scene"
    class.beaten={@is_struck}
    viewBox="0 0 330 130"
    preserveAspectRatio="xMidYMax slice"
    aria-hidden="true"
  >
    <Backdrop/>
    if preview.spot is some(spot) {
      <g key={spot.landmark.id} transform="translate(262 114) scale(3)">
        <g class="subject">
          <LandmarkSymbol kind={spot.landmark.kind} is_set={spot.landmark.is_set}/>
        </g>
      </g>
    } else {
      <g transform="translate(276 112) scale(1.8)"><ChurchSymbol/></g>
    }
    for place, child in current.walk.children {
      <g transform="translate({158 - 32 * place} {118 + place % 2 * 4}) scale(2.7)">
        <g class="onlooker child-{child.prospect.name}" class.strayed={preview.is_away(child)}>
          <g class="hop" style.animation-delay="{150 + place * 60}ms">
            <ChildFigure/>
            if preview.strike?.with_buns == true {
              <path class="bun" d="M2-7a2.2 2.2 0 0 1 4.4 0Z"/>
            }
          </g>
        </g>
      </g>
    }
    <g transform="translate(198 120) scale(2.7)"><BeadleFigure/></g>
    if @is_struck { <text class="thwack" x="150" y="34">"Thwack!"</text> }
  </svg>
}

view Backdrop() {
  <rect class="sky" width="330" height="130"/>
  <path class="cloud" d="M28 34a9 9 0 0 1 11-11a13 13 0 0 1 24 0a9 9 0 0 1 13 11Z"/>
  <path class="far-hills" d="M0 72Q50 44 110 64T220 58T330 62V130H0Z"/>
  <path class="near-hills" d="M0 88Q90 68 170 86T330 80V130H0Z"/>
  <path class="ground" d="M0 106Q160 94 330 104V130H0Z"/>
}
