// A key to the landmarks, with how likely each is to last a generation.
import ../map/symbols { LandmarkSymbol }
import ../rules/landmarks { LandmarkKind, generation_years }

pub view Lifespans() {
  <figure class="lifespans">
    <ul>
      for kind in LandmarkKind.all {
        <li>
          <svg viewBox="-18 -34 36 40" aria-hidden="true"><LandmarkSymbol kind={kind}/></svg>
          <span>{kind.noun}</span>
          <b>"{kind.odds}%"</b>
        </li>
      }
    </ul>
    <figcaption>"The chance of lasting {generation_years} years"</figcaption>
  </figure>
}
