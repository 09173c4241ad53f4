// The relatives' heads and the neighbor's, each drawn about the origin.
import ../rules/family { Relative }
import ../rules/reception { Shout }

table mouth(shout: Shout?) -> Str {
  none          => "M -1 10 q 5 3 10 0 q -5 2 -10 0 Z"
  some(:better) => "M -4 7 h 16 q -1 9 -8 9 t -8 -9 Z"
  some(:worse)  => "M -3 15 h 14 q -1 -8 -7 -8 t -7 8 Z"
  some(:same)   => "M -2 10 h 12 v 2 h -12 Z"
}

table eyebrows(shout: Shout?) -> Str {
  some(:better) => "M -8 -10 q 4 -4 8 -1 M 8 -11 q 4 -3 8 1"
  some(:worse)  => "M -8 -11 l 8 4 M 8 -7 l 8 -4"
  else          => "M -8 -9 h 8 M 8 -9 h 8"
}

pub view Face(relative: Relative, shout: Shout?) {
  <circle class="skin" r="21"/>
  match relative {
    :gran => {
      <circle class="silver" cx="-11" cy="-25" r="9"/>
      <path class="silver" d="M -21 7 A 22 22 0 0 1 18 -14 Q -12 -20 -15 2 Z"/>
      <circle class="line" cx="-4" cy="-2" r="6"/>
      <circle class="line" cx="12" cy="-2" r="6"/>
    }
    :dad => {
      <path class="brown" d="M -20 8 q -7 -16 5 -24 q 3 12 -1 22 Z"/>
      <path class="brown" d="M -7 8 q 3 -8 11 -5 q 8 -3 11 5 Z"/>
    }
    :pip => {
      <path
        class="ginger"
        d="M -21 5 l -5 -17 l 6 1 l -2 -13 l 9 4 l 4 -11 l 7 8 l 9 -8 l 3 10 l 11 -2 l -2 11 Q -14 -20 -16 3 Z"
      />
    }
  }
  <circle class="feature" cx="-3" cy="-2" r="1.4"/>
  <circle class="feature" cx="13" cy="-2" r="1.4"/>
  <path class="line" d={eyebrows(shout)}/>
  <path class="feature" d={mouth(shout)}/>
}

pub view NeighborsFace() {
  <circle class="skin" r="21"/>
  <circle class="skin" cx="21" cy="2" r="6"/>
  <path class="tweed" d="M -31 -8 q 4 -6 11 -7 q 8 -16 30 -10 q 14 5 12 17 Z"/>
  <circle class="feature" cx="-12" cy="-1" r="1.4"/>
  <circle class="feature" cx="4" cy="-1" r="1.4"/>
  <path class="silver" d="M -18 14 q 3 -12 14 -8 q 11 -4 14 8 q -9 1 -14 -3 q -5 4 -14 3 Z"/>
}
