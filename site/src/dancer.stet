// The drawing of the dancer. The floor is at y = 0, and her middle at x = 0.
import ./pose { Leg, Pose, hip }
import ./score { Strike }

pub view Dancer(pose: Pose) {
  <ellipse cx="0" cy="2" rx="78" ry="8" class="shadow"/>
  <g class="left-leg" transform="scale(-1 1)"><Limb leg={pose.left}/></g>
  <g class="right-leg"><Limb leg={pose.right}/></g>
  <Skirt bounce={pose.bounce}/>
  <Curls bounce={pose.bounce}/>
  <UpperBody/>
}

view Limb(leg: Leg) {
  <path class="tights thigh" d="M {hip.x} {hip.y} L {leg.knee.x} {leg.knee.y}"/>
  <path class="tights" d="M {leg.knee.x} {leg.knee.y} L {leg.ankle.x} {leg.ankle.y}"/>
  <g class="foot" transform="translate({leg.ankle.x} {leg.ankle.y}) rotate({leg.tilt})">
    <path class="sock" d="M -7 -9 Q 0 -12 7 -9 L 10 6 L -8 6 Z"/>
    <path
      class="shoe"
      d="M -9 1 Q 0 6 8 1 Q 16 9 29 12 Q 38 14 37 20 L 17 20 Q 9 15 2 16 L -10 16 Q -12 8 -9 1 Z"
    />
    <path class="tip" d="M -10 16 H 2 L 1 23 H -9 Z M 19 20 H 37 L 36 23 H 21 Z"/>
    <rect class="buckle" x="8" y="5" width="8" height="6" rx="1" transform="rotate(30 12 8)"/>
  </g>
  if leg.flash is some((strike, left)) {
    <Spark strike={strike} x={leg.end_for(strike).x} left={left}/>
  }
}

view Spark(strike: Strike, x: F64, left: F64) {
  live size = (if strike == :heel { 1.5 } else { 0.8 }) * (1.6 - left)

  <g class="spark {strike.name}" transform="translate({x} 0) scale({@size})" opacity={left}>
    <ellipse rx="20" ry="4"/>
    <path d="M -14 -5 l -9 -6 M -9 -10 l -5 -9 M 14 -5 l 9 -6 M 9 -10 l 5 -9"/>
  </g>
}

view Skirt(bounce: F64) {
  <g transform="rotate({4.0 * bounce} 0 -240)">
    <path class="lining" d="M -22 -240 L -68 -152 Q 0 -132 68 -152 L 22 -240 Z"/>
    for side in [-1, 1] {
      <g transform="scale({side} 1)">
        <path class="dress" d="M 14 -244 H 24 L 72 -157 Q 56 -148 38 -145 Z"/>
        <path class="stitch" d="M 40 -156 Q 52 -158 62 -164 M 41 -176 l 3 -12 l 7 9 l -2 10 Z"/>
      </g>
    }
    <path class="dress" d="M -17 -244 H 17 L 31 -143 Q 0 -136 -31 -143 Z"/>
    <path class="stitch" d="M -26 -152 Q 0 -146 26 -152"/>
    <Knot y={-180}/>
  </g>
}

// A three-cornered knot, as embroidered on a dance dress.
view Knot(y: Int) {
  for turn in [0, 120, 240] {
    <path
      class="stitch"
      transform="translate(0 {y}) rotate({turn})"
      d="M 0 -19 Q 13 -5 0 7 Q -13 -5 0 -19 Z"
    />
  }
  <circle class="stitch" cx="0" cy={y} r="10"/>
}

const curls = [(0, -406), (15, -402), (26, -391), (32, -377), (33, -363), (27, -351)]

view Curls(bounce: F64) {
  for side in [-1, 1] {
    for index, (x, y) in curls key index {
      // The lower curls hang looser, and so swing further.
      swing = bounce * (1.0 + 0.9 * F64(index))
      <g transform="translate({F64(side * x) + 0.4 * swing} {F64(y) - swing * F64(side)})">
        <circle class="hair" r="12"/>
        <path class="curl" d="M -5 2 a 5 5 0 1 1 6 4"/>
      </g>
    }
  }
}

// This takes no parameters, and so is drawn once and never changes.
view UpperBody() {
  <g class="upper-body">
    <path class="skin" d="M -7 -346 H 7 V -322 H -7 Z"/>
    <path
      class="dress shoulders"
      d="M -8 -329 L -42 -322 Q -49 -320 -49 -310 L -31 -300 L -22 -240 H 22 L 31 -300 L 49 -310 Q 49 -320 42 -322 L 8 -329 Z"
    />
    <path
      class="collar"
      d="M -9 -331 Q 0 -323 9 -331 L 21 -325 Q 14 -309 0 -316 Q -14 -309 -21 -325 Z"
    />
    <path class="belt" d="M -23 -247 H 23 L 24 -239 L 0 -233 L -24 -239 Z"/>
    <Knot y={-280}/>
    for side in [-1, 1] {
      <g transform="scale({side} 1)">
        <circle class="skin" cx="42" cy="-209" r="7.5"/>
        <path class="dress sleeve" d="M 32 -310 L 49 -312 L 49 -222 H 35 Z"/>
        <path class="collar" d="M 35 -224 H 49 L 50 -215 H 34 Z"/>
        <Teacup/>
      </g>
    }
    <Face/>
  </g>
}

// A cup of tea stands on each shoulder, and not a drop is spilled.
view Teacup() {
  <g transform="translate(43 -322)">
    <path class="handle" d="M 8 -13 q 8 0 4 6 l -6 2"/>
    <path
      class="china"
      d="M -13 -3 H 13 Q 10 0 0 0 Q -10 0 -13 -3 Z M -9 -16 H 9 Q 9 -3 0 -3 Q -9 -3 -9 -16 Z"
    />
    <ellipse class="tea" cx="0" cy="-16" rx="8" ry="1.8"/>
  </g>
}

view Face() {
  <ellipse class="skin" cx="0" cy="-364" rx="21" ry="25"/>
  <path
    class="hair"
    d="M -23 -364 Q -26 -396 0 -395 Q 26 -396 23 -364 Q 18 -378 4 -383 Q -14 -380 -23 -364 Z"
  />
  <path
    class="tiara"
    d="M -19 -389 L -14 -400 L -7 -395 L 0 -407 L 7 -395 L 14 -400 L 19 -389 Q 0 -397 -19 -389 Z"
  />
  for x in [-8, 8] {
    <ellipse class="eye" cx={x} cy="-364" rx="2" ry="2.6"/>
    <circle class="cheek" cx={x * 3 / 2} cy="-355" r="4"/>
  }
  <path class="features" d="M -12 -370 q 4 -3 8 -1 M 12 -370 q -4 -3 -8 -1 M -5 -350 q 5 4 10 0"/>
}
