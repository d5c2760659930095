// The picture of the ibex at its cliff.
import ./beast { Beast }
import ./camera
import ./climber { Climber }
import ./evidence { Evidence }
import ./landscape { Distance, Meadow, Rock }
import ./playback
import ./plot { across, cogwheel, down }
import ./workshop

pub view Scene() {
  <svg
    id="scene"
    class={workshop.cliff.weather.name}
    viewBox={camera.shot.view_box()}
    role="img"
    aria-label="The ibex at the cliff"
  >
    <Distance altitude={camera.shot.y}/>
    <Rock cliff={workshop.cliff}/>
    if playback.finale == 1.0 and playback.climb?.ending == :summit { <Confetti/> }
    <PlacedIbex/>
    <Climber/>
    if playback.finale == 0.0 { <Grips/> }
    <Meadow/>
    if playback.climb is some(climb) and playback.miss is some(miss) {
      <Evidence climb={climb} miss={miss}/>
    }
  </svg>
}

view PlacedIbex() {
  live ibex = playback.climb?.ibex else workshop.ibex
  live place = camera.placement

  <g
    id="ibex"
    style.--tilt="{@place.tilt}deg"
    transform="translate({@place.x} {-@place.y}) rotate({@place.tilt})"
  >
    <Beast
      ibex={@ibex}
      tick={playback.tick}
      spotlight={playback.miss?.limb}
      standing={max(@place.tilt, 0.0) / 90.0}
    />
  </g>
}

view Confetti() {
  <g transform="translate({camera.placement.x + 25.0} {-camera.placement.y})">
    for index in 0..21 {
      <g transform="rotate({index * 8 - 80}) scale({0.6 + 0.2 * F64(index * 2 % 3)})">
        <path class="confetti" d={cogwheel(5.0, 7)}/>
      </g>
    }
  </g>
}

view Grips() {
  for limb_index, hoof in playback.stance.hooves key limb_index {
    if hoof.grip is not none {
      <circle class="grip" cx={across(hoof.at)} cy={down(hoof.at)} r="5.5"/>
    }
  }
}
