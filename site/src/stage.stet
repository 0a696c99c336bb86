// The stage: the dancer, the fiddler behind her, and a lamp for each bar.
import ./dancer { Dancer }
import ./game
import ./player
import ./pose
import ./shows

live pose = if player.performance is some(performance) {
  pose.during(performance, player.time)
} else {
  pose.at_rest()
}

pub view Stage() {
  // This comes after the medal has taken the focus, which may have scrolled the stage away.
  task come_into_sight {
    restart on shows.begun

    if shows.begun > 0 { Window.scroll_into_view("stage") }
  }

  <div id="stage" class="stage">
    <svg
      viewBox="-170 -480 340 540"
      preserveAspectRatio="xMidYMax meet"
      role="img"
      aria-label="A dancer in hard shoes, with a cup of tea on each shoulder"
    >
      <Backdrop/>
      <Lamps/>
      <Fiddler/>
      <Dancer pose={@pose}/>
    </svg>
  </div>
}

// This runs far past the viewBox, so that it fills a stage of any shape.
view Backdrop() {
  <defs>
    <radialGradient id="spotlight" cx="0" cy="-190" r="330" gradientUnits="userSpaceOnUse">
      <stop offset="0" stop-color="#f3c17a"/>
      <stop offset="0.5" stop-color="#b4623a"/>
      <stop offset="1" stop-color="#47181c"/>
    </radialGradient>
  </defs>
  <rect x="-1200" y="-1400" width="2400" height="1400" fill="url(#spotlight)"/>
  for fold in -24..=24 {
    <rect class="fold" x={fold * 44 - 7} y="-1400" width="14" height="1400"/>
  }
  <rect class="floor" x="-1200" y="-48" width="2400" height="120"/>
  for board in -24..=24 {
    <path class="board" d="M {board * 36} -48 L {board * 58} 60"/>
  }
  <ellipse class="pool" cx="0" cy="0" rx="150" ry="34"/>
}

view Lamps() {
  <path class="wire" d="M -240 -490 Q 0 -410 240 -490"/>
  for bar in 0..game.routine.bars {
    x = 300.0 * (F64(bar) + 0.5) / F64(game.routine.bars) - 150.0
    <g
      class="lamp"
      class.lit={game.routine.is_bar_complete(bar, game.sheet.covered)}
      transform="translate({x} {-450.0 - x * x / 1440.0})"
    >
      <circle class="glow" cy="11" r="16"/>
      <path class="wire" d="M 0 0 V 5"/>
      <circle class="bulb" cy="11" r="7"/>
    </g>
  }
}

view Fiddler() {
  live bow = player.performance?.bow_at(player.time)

  <g class="fiddler" class.playing={@bow is not none} transform="translate(-122 -40)">
    <path class="limbs" d="M -8 -56 L 22 -54 L 20 -4 h 10 M -10 -104 L 14 -84 L 38 -108"/>
    <path class="stool" d="M -26 -46 H 6 M -22 -46 L -27 0 M 2 -46 L 7 0"/>
    <path d="M -25 -48 Q -30 -112 -10 -114 Q 8 -112 4 -48 Z"/>
    <circle cx="-7" cy="-128" r="13"/>
    <path d="M -21 -132 Q -16 -148 2 -141 L 15 -133 Z"/>
    <g class="fiddle" transform="translate(2 -112) rotate(-3)">
      <path d="M 0 0 q 1 -9 9 -7 q 4 4 7 0 q 8 0 8 5 h 20 v 4 h -20 q 0 5 -8 5 q -3 -4 -7 0 q -8 2 -9 -7 Z"/>
    </g>
    if @bow is some(stroke) {
      <BowArm x={-4.0 + 6.0 * stroke} y={-84.0 - 9.0 * stroke} tilt={-56}/>
      <text x="22" y={-150.0 - 6.0 * stroke}>"♫"</text>
    } else {
      <BowArm x={16.0} y={-64.0} tilt={-14}/>
    }
  </g>
}

// The hand is at x and y, and the bow goes wherever it does.
view BowArm(x: F64, y: F64, tilt: Int) {
  <path class="bow-arm" d="M -12 -102 L -16 -74 L {x} {y}"/>
  <g transform="translate({x} {y})">
    <path class="bow" d="M 0 0 h 65" transform="rotate({tilt})"/>
    <circle class="hand" r="5.5"/>
  </g>
}
