// The little drawings on the map. Each stands at the origin, and is about 30 units tall.
import ../rules/landmarks { LandmarkKind }
import ../rules/parishes { HoldingKind }

pub view LandmarkSymbol(kind: LandmarkKind, is_set: Bool = false) {
  <g class="symbol {kind.name}" class.vestry={is_set}>
    if kind != :ford { <ellipse class="shadow" cx="3" cy="1" rx="11" ry="3"/> }
    match kind {
      :stone if is_set => {
        <path class="wall" d="M-9 1v-4h2.5v-16L0-25l6.5 6v16H9v4Z"/>
        <path class="cap" d="M-6.5-17v-2L0-25l6.5 6v2Z"/>
        <path class="letter" d="M-3-13.5 0-6l3-7.5"/>
      }
      :stone => {
        <path class="rock" d="M-8 1 -9-9-5-20 2-23 7-17 9-6 8 1Z"/>
        <path class="shade" d="M2-23 7-17 9-6 8 1H3L4-10Z"/>
        <path class="detail" d="M-2-16v9M-5-13h6"/>
      }
      :oak => {
        <path class="wood" d="M-4 1q2-4 1.5-11h5Q2-3 4 1Z"/>
        <path
          class="leaves"
          d="M-8-8a5.5 5.5 0 0 1-3-10a6 6 0 0 1 7-7a6 6 0 0 1 9 0a6 6 0 0 1 6 8a5.5 5.5 0 0 1-4 9q-7 3-15 0Z"
        />
        <path class="detail" d="M-7-16q2 3 5 1M2-19q3 2 5-1M1-12q3 1 5-1"/>
      }
      :elm => {
        <path class="wood" d="M-2.5 1q1-4 1-11h3q0 7 1 11Z"/>
        <path
          class="leaves"
          d="M-5-8a5 5 0 0 1-3-9a5 5 0 0 1 2-8a6 7 0 1 1 12 0a5 5 0 0 1 2 8a5 5 0 0 1-3 9q-5 2-10 0Z"
        />
        <path class="detail" d="M-4-22q2 2 4 0M0-14q3 2 5-1"/>
      }
      :thorn => {
        <path class="wood" d="M-5 1q4-4 2-9h4q1 5-2 9Z"/>
        <path
          class="leaves"
          d="M-7-6a4.5 4.5 0 0 1-1-9a6 6 0 0 1 10-3a6 5 0 0 1 9 4a4 4 0 0 1-2 8q-8 2-16 0Z"
        />
        <path class="berries" d="M-5-11h.1M0-15h.1M3-10h.1M7-13h.1"/>
      }
      :ford => {
        <ellipse class="pool" cy="-3" rx="14" ry="8"/>
        <path class="rock" d="M-11 0a3.5 3 0 1 1 6 0ZM-3-2a3.5 3 0 1 1 6 0ZM5-4a3.5 3 0 1 1 6 0Z"/>
        <path class="reeds" d="M-12-6l-2-10M-10-7v-12M-8-8l2-8"/>
      }
    }
  </g>
}

// What a landmark leaves behind for a generation: a stump, or a patch of dry gravel.
pub view RemainsSymbol(kind: LandmarkKind) {
  <g class="symbol">
    if kind == :ford {
      <ellipse class="gravel" cy="-2" rx="10" ry="5"/>
    } else {
      <path class="wood" d="M-6 1q2-2 2-8l3 2 2-3 3 3q0 4 2 6Z"/>
    }
  </g>
}

// `--tint` is the colour of the parish that it's in.
pub view HoldingSymbol(kind: HoldingKind) {
  <g class="symbol">
    match kind {
      :cottage => {
        <ellipse class="shadow" cx="3" cy="9" rx="15" ry="3"/>
        <path class="wall" d="M-11 9V-2h22V9ZM5-9v-5h4v6Z"/>
        <path class="tinted" d="M-14-1l5-10H9l5 10Z"/>
        <path class="opening" d="M-6 9V2h4v7ZM3 2h4v3.5H3Z"/>
      }
      :well => {
        <ellipse class="shadow" cx="2" cy="10" rx="11" ry="3"/>
        <path class="detail" d="M-6 3V-7M6 3V-7M0-7v6"/>
        <path class="rock" d="M-8 3v6q8 3 16 0V3Z"/>
        <ellipse class="pool" cy="3" rx="8" ry="2.5"/>
        <path class="tinted" d="M-10-6 0-14l10 8Z"/>
      }
      :field => {
        <path class="tinted" d="M-6 9-2 0-8-8q4-4 8-4t8 4L2 0l4 9Z"/>
        <path class="detail" d="M-3 0h6M-1-2l-2-7M1-2l2-7"/>
      }
    }
  </g>
}

pub view ChurchSymbol() {
  <g class="symbol">
    <ellipse class="shadow" cx="4" cy="1" rx="28" ry="4"/>
    <path class="wall" d="M-8 0v-13h30V0ZM-21 0v-27h13V0Z"/>
    <path class="slate" d="M-8-12v-10h27l5 10ZM-23-27l8.5-20L-6-27Z"/>
    <path
      class="opening"
      d="M-17 0v-6a2.5 3 0 0 1 5 0v6ZM-16-17v-5h3v5ZM-2-4v-5h3v5ZM6-4v-5h3v5ZM14-4v-5h3v5Z"
    />
    <path class="detail" d="M-14.5-47v-8M-17.5-52h6"/>
  </g>
}
