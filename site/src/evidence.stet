// What the replay draws over the cliff: the hoof's loop, against the ledge that it missed.
import ./climb { Climb }
import ./geometry { Point, in_cm }
import ./linkage { HoofLoop }
import ./miss { Miss }
import ./playback
import ./plot { across, down, moved_to, path_through }
import ./verdict { gap_text }
import ./workshop

const trail_ticks = 180

pub view Evidence(climb: Climb, miss: Miss) {
  live ledge = climb.ledges[miss.ledge]
  live axle = Point { x: 0, y: playback.stance.height + miss.limb.axle_height }
  live label_x = (miss.placed_loop(climb) + [miss.target]).map(point => point.x).max() else 0

  // This is the way that the hoof really went across the rock, while the body moved too.
  live trail = climb.stances[max(playback.tick - trail_ticks, 0)..=playback.tick].map(
    stance => stance.hooves[Int(miss.limb)].at
  )

  <path id="trail" class={miss.limb.name} d={path_through(@trail)}/>
  <rect
    id="missed-ledge"
    x={in_cm(@ledge.left)}
    y={in_cm(-@ledge.y)}
    width={in_cm(@ledge.right - @ledge.left)}
    height="1.7"
  />

  // The loop belongs to the leg, so it rides up and down with the axle.
  <g id="loops" transform={moved_to(@axle)}>
    <HoofLoop points={climb.ibex.turn.hoof_loop()}/>
    if playback.has_new_loop { <path id="new-loop" d={path_through(workshop.hoof_loop)}/> }
  </g>
  if playback.tick == miss.tick {
    <path id="gap" d={path_through([miss.hoof, miss.target])}/>
    <circle cx={across(miss.hoof)} cy={down(miss.hoof)} r="0.9"/>
    <text id="gap-label" x={in_cm(@label_x) + 3.5} y={down(miss.target) - 3.5}>
      if miss.fault(climb) == :icicles { "Clink!" } else { {gap_text(miss)} }
    </text>
  }
}
