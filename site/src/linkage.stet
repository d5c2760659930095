// Draws a leg and its loop, on the board and on the cliff alike.
import ./geometry { Point }
import ./leg { Leg, Rod, crank }
import ./plot { across, down, heading, moved_to, path_through }
import ./pose { Pose }

pub view Linkage(leg: Leg, pose: Pose, strained: [Rod] = []) {
  live webs = triangles(leg)

  <g class="linkage">
    for index, corners in @webs key index {
      <path class="web" d={path_through(corners.map(pin => pose.pins[pin]))}/>
    }
    for index, rod in leg.rods key index {
      line = path_through([pose.pins[rod.from], pose.pins[rod.to]])
      is_strained = strained.has(rod)
      <path class="rod-edge" class.thick={is_strained} d={line}/>
      <path class="rod" class.crank={rod == crank} class.strained={is_strained} d={line}/>
      if is_strained { <path class="stripes" d={line}/> }
    }
    for index, pin in leg.pins key index {
      <g transform={moved_to(pose.pins[index])}>
        if leg.hoof == index {
          <path
            class="hoof"
            d="M -2.4 0.4 L -2 -3.6 Q -0.2 -5 1.4 -3.6 L 3.2 0.4 Z M 0.7 0.4 L 0.1 -2"
          />
        } else if pin.is_anchor {
          <path
            class="anchor"
            d="M 2.2 0 L 1.1 1.9 H -1.1 L -2.2 0 L -1.1 -1.9 H 1.1 Z M -1 0.6 L 1 -0.6"
          />
        } else {
          <circle class="joint" r="1.5"/>
        }
      </g>
    }
  </g>
}

// Three rods in a triangle move as one piece, which is easier to see when it's filled in.
fn triangles(leg: Leg) -> List<List<Int>> {
  var found = List<List<Int>>()
  for rod in leg.rods {
    for third in rod.to + 1..leg.pins.size {
      if leg.rods.has(Rod { from: rod.from, to: third })
          and leg.rods.has(Rod { from: rod.to, to: third }) {
        found.push([rod.from, rod.to, third])
      }
    }
  }

  found
}

// The arrows are evenly spaced in time, so they crowd together where the hoof is slow.
pub view HoofLoop(points: [Point]) {
  <path class="loop" d={path_through(points)}/>
  for degree in 20..points.size by 45 {
    (before, at) = (points[degree - 1], points[degree])
    <path
      class="loop-arrow"
      d="M -1.1 -1.2 L 1.4 0 L -1.1 1.2 Z"
      transform="{moved_to(at)} rotate({heading(before, at)})"
    />
  }
}
