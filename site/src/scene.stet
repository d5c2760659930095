// The picture of the ibex at its cliff.
import ./beast { Beast }
import ./geometry { in_cm }
import ./landscape { Distance, Meadow, Rock }
import ./workshop

pub view Scene() {
  <svg
    id="scene"
    class={workshop.cliff.weather.name}
    viewBox="-80 -270 240 300"
    role="img"
    aria-label="The ibex at the cliff"
  >
    <Distance altitude={120.0}/>
    <Rock cliff={workshop.cliff}/>
    <g id="ibex" transform="translate(0 {in_cm(-workshop.ibex.first_stance().height)})">
      <Beast ibex={workshop.ibex} tick={0}/>
    </g>
    <Meadow/>
  </svg>
}
