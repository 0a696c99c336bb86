// The drawing of a medal, or of the place where one will go.
import ./judge { Medal }

pub view Rosette(medal: Medal?) {
  <svg
    class="rosette"
    data-medal={medal?.name}
    viewBox="-30 -30 60 82"
    role="img"
    aria-label="{medal?.label else "No"} medal"
  >
    <path
      class="ribbon"
      d="M -15 12 L -22 48 L -11 43 L -3 51 L 0 20 L 3 51 L 11 43 L 22 48 L 15 12 Z"
    />
    for petal in 0..16 {
      <circle class="metal" cy="-22" r="6" transform="rotate({22.5 * F64(petal)})"/>
    }
    <circle class="metal" r="23"/>
    <circle class="rim" r="19"/>
    <path class="emblem" d="M 0 0 Q 1 9 5 14"/>
    for turn in [-100, 0, 100] {
      <path
        class="leaf"
        transform="rotate({turn})"
        d="M 0 0 C -12 -8 -4 -18 0 -11 C 4 -18 12 -8 0 0 Z"
      />
    }
  </svg>
}
