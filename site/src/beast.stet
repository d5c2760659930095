// Draws the ibex, reared up with its hind axle at the origin.
import ./climb { Ibex }
import ./gait { Limb }
import ./geometry { full_turn, in_cm }
import ./linkage { Linkage }
import ./plot { cogwheel }
import ./turn { Turn }

const axle_cog = cogwheel(12.0, 14)
const middle_cog = cogwheel(14.2, 16)

// A limb in the `spotlight` is drawn in front of the body, and the other three are faded.
// `standing` goes from 0 to 1 as the ibex comes onto all fours at the summit.
pub view Beast(ibex: Ibex, tick: Size, spotlight: Limb?, standing: F64) {
  live spin = if ibex.turn.leg.is_clockwise { tick } else { -tick }

  // To stand squarely, each crank runs on to the end of its turn.
  fn degrees_of(limb: Limb) -> Size {
    driven = ibex.gait.driven(limb, tick)
    driven + (F64(full_turn - driven % full_turn) * standing).to_int_clamped(0, full_turn)
  }

  // The far legs step forward as it stands, or the near ones would hide them.
  <g transform="translate(0 {-9.0 * standing})">
    for limb in Limb.all {
      if not limb.is_near and spotlight != limb {
        <LegCopy turn={ibex.turn} limb={limb} degrees={degrees_of(limb)} spotlight={spotlight}/>
      }
    }
  </g>

  // The body is drawn on all fours, facing right, and then stood on end, looking at the rock.
  <g transform="rotate(-90)">
    <Key spin={@spin}/>
    <Body spin={@spin}/>
    <g transform="translate(92 -19) rotate({52.0 - 44.0 * standing})"><Head/></g>
  </g>
  for limb in Limb.all {
    if limb.is_near or spotlight == limb {
      <LegCopy turn={ibex.turn} limb={limb} degrees={degrees_of(limb)} spotlight={spotlight}/>
    }
  }
}

view LegCopy(turn: Turn, limb: Limb, degrees: Size, spotlight: Limb?) {
  <g
    class="leg {limb.name}"
    class.far={not limb.is_near}
    class.faded={spotlight is some(lit) and lit != limb}
    transform="translate(0 {in_cm(-limb.axle_height)})"
  >
    <Linkage
      leg={turn.leg}
      pose={turn.pose_after(degrees)}
      strained={turn.strained_after(degrees)}
    />
  </g>
}

view Key(spin: Int) {
  <g class="key" transform="translate(22 -17)">
    <rect x="-1.3" y="-8" width="2.6" height="9"/>
    <path
      transform="scale({0.15 + 0.85 * F64(spin).to_radians().cos().abs()} 1)"
      d="M 0 -9 C -15 1 -15 -23 0 -13 C 15 -23 15 1 0 -9 Z M -9 -11 a 2 2 0 1 0 0 -0.1 Z M 5 -11 a 2 2 0 1 0 0 -0.1 Z"
    />
  </g>
}

view Body(spin: Int) {
  <path class="dark-hide" d="M -27 -13 Q -36 -17 -36 -26 Q -27 -23 -22 -15 Z"/>
  <path
    class="hide"
    d="M -32 -4 Q -32 -18 -16 -18 Q 20 -15 52 -19 Q 70 -21 85 -26 L 97 -14 Q 89 -4 84 8 Q 81 18 62 18 Q 25 20 -16 17 Q -32 18 -32 6 Z"
  />
  <path class="seam" d="M -18 -18 Q -23 0 -18 17 M 67 -21 Q 75 -2 69 17 M 76 -23 Q 83 -14 87 1"/>
  <path class="rivets" d="M -22 -13 Q -26 0 -22 14 M 71 -17 Q 78 -2 73 14"/>
  <rect class="hollow" x="-14" y="-14.5" width="78" height="29.5" rx="14"/>
  <Cog outline={middle_cog} x={25} angle={6.0 - F64(spin) * 14.0 / 16.0}/>
  <Cog outline={axle_cog} x={0} angle={F64(spin)}/>
  <Cog outline={axle_cog} x={50} angle={F64(spin)}/>
}

view Cog(outline: Str, x: Int, angle: F64) {
  <g transform="translate({x} 0) rotate({angle})">
    <path class="cog" d={outline}/>
    <circle class="cog-windows" r="6"/>
  </g>
}

view Head() {
  <g class="far-horn" transform="translate(3 0) rotate(9)"><Horn/></g>
  <path class="dark-hide" d="M 12 8 Q 11 15 13 20 Q 19 15 20 8 Z"/>
  <path class="hide" d="M -7 -6 Q 0 -12 9 -7 L 24 1 Q 28 5 24 8 Q 10 11 -1 9 Q -10 4 -7 -6 Z"/>
  <Horn/>
  <path class="dark-hide" d="M -4 -3 Q -14 -9 -19 -4 Q -12 2 -4 1 Z"/>
  <path class="seam" d="M 25 6 L 17 5.5 M 23 2.6 l -1.5 -0.3"/>
  <circle class="eye" cx="7" cy="-1.5" r="2.8"/>
  <path class="pupil" d="M 6 -1.5 h 2"/>
}

view Horn() {
  <path class="horn" d="M 5 -8 C 3 -40 -36 -54 -54 -16 C -34 -40 -8 -30 -4 -7 Z"/>
  <path class="ridges" d="M 1.5 -10 C -2 -30 -20 -41 -36 -34"/>
}
