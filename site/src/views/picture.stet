// What's on a television, seen through as much snow as its signal lets in.
import ../rules/family { Relative }
import ../rules/reception { Signal, watchable_signal }

pub view Picture(relative: Relative, signal: Signal, is_moving: Bool = false) {
  <span class="picture" class.moving={is_moving} class.lost={signal < watchable_signal}>
    <svg viewBox="0 0 160 120" aria-hidden="true">
      match relative {
        :gran => <Football/>
        :dad => <Reef/>
        :pip => <Launch/>
      }
    </svg>
    <span class="snow" style.opacity={snow(signal)}></span>
  </span>
}

fn snow(signal: Signal) -> F64 {
  if signal >= watchable_signal { F64(100 - signal) / 250.0 } else { 1.0 - F64(signal) / 110.0 }
}

expect snow(100) == 0.0 and snow(0) == 1.0

test "a better signal always has less snow" {
  signal = each(0..100)
  expect snow(signal + 1) < snow(signal)
}

view Football() {
  <rect width="160" height="120" fill="#3aa655"/>
  <path d="M 0 52 H 160 M 0 88 H 160" stroke="#4cba66" stroke-width="18"/>
  <rect width="160" height="30" fill="#27305c"/>
  <path class="crowd" d="M 4 7 H 160 M 4 23 H 160" stroke="#f2b9a0"/>
  <path class="crowd" d="M 0 15 H 160" stroke="#ff6f59"/>
  <path
    d="M 118 78 V 38 l 34 10 V 100 M 104 68 L 160 106"
    fill="#fff3"
    stroke="#fff"
    stroke-width="3"
  />
  <path
    class="limbs"
    d="M 44 80 l -5 22 M 48 80 l 10 10 l 12 2 M 28 70 l 16 -10 l 18 4"
    stroke="#f2b9a0"
  />
  <path d="M 36 57 h 17 v 20 h -17 Z" fill="#e8332c"/>
  <path d="M 36 76 h 17 l 4 9 h -21 Z" fill="#fff"/>
  <circle cx="45" cy="48" r="8" fill="#f2b9a0"/>
  <circle
    class="ball"
    cx="80"
    cy="90"
    r="6"
    fill="#fff"
    stroke="#222"
    stroke-width="2"
    stroke-dasharray="3 4"
  />
}

view Reef() {
  <rect width="160" height="120" fill="#1483c4"/>
  <path d="M 30 0 h 24 L 20 120 H -20 Z M 96 0 h 14 L 104 120 H 70 Z" fill="#fff2"/>
  <path d="M 0 108 q 40 -12 80 0 t 80 -4 V 120 H 0 Z" fill="#efd59a"/>
  <path
    class="limbs"
    d="M 18 110 q -9 -12 0 -22 t 0 -22 M 142 112 q 9 -12 0 -22 t 2 -20 M 130 112 q -7 -10 0 -20"
    stroke="#2fd08a"
  />
  <g class="fish">
    <path d="M 60 58 L 38 42 v 32 Z M 70 42 q 10 -14 22 0 Z" fill="#ffb13d"/>
    <ellipse cx="84" cy="58" rx="29" ry="19" fill="#ff7a26"/>
    <path d="M 72 41 q -6 17 0 34 M 90 40 q -6 18 0 36" fill="none" stroke="#fff" stroke-width="6"/>
    <circle cx="102" cy="54" r="3" fill="#222"/>
    <path class="crowd" d="M 119 46 q 8 -10 3 -26" stroke="#fff8"/>
  </g>
}

view Launch() {
  <rect width="160" height="120" fill="#2b1d6b"/>
  <path class="stars" d="M 14 -48 V 130 M 38 -70 V 130 M 108 -57 V 130 M 148 -76 V 130"/>
  <circle cx="130" cy="26" r="13" fill="#fff3cf"/>
  <circle cx="20" cy="190" r="96" fill="#3fa9f5"/>
  <g transform="translate(80 56) rotate(28)">
    <path class="flame" d="M -9 24 q -3 18 9 34 q 12 -16 9 -34 Z" fill="#ffc233"/>
    <path d="M 0 -8 L 24 32 L 0 20 L -24 32 Z" fill="#ff4f4f"/>
    <path d="M 0 -44 q 22 24 11 68 h -22 q -11 -44 11 -68 Z" fill="#f6f4ff"/>
    <circle cy="-10" r="7" fill="#3fa9f5" stroke="#ff4f4f" stroke-width="3"/>
  </g>
}
