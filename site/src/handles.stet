// What the board shows about the edit in hand: rings to take hold of, and the rod that's being
// laid.
import ./editor
import ./geometry { Hole, Point, distance, in_cm }
import ./plot { across, down, path_through }
import ./tools { grasp, pin_near, rod_near }
import ./workshop

live pin_under_pointer = if editor.pointer is some(hole) {
  pin_near(workshop.leg, hole)
} else {
  none
}

fn hole_of(pin: Int) -> Hole { workshop.leg.pins[pin].at }

pub view Handles() {
  for index, pin in workshop.leg.pins key index {
    <circle
      class="handle"
      class.near={@pin_under_pointer == index}
      class.loose={workshop.loose_pins.has(index)}
      cx={pin.at.x}
      cy={-pin.at.y}
      r={in_cm(grasp)}
    />
  }
  match editor.gesture {
    :idle => if editor.tool == :erase { <DoomedRod/> }
    :dragging(pin, _) => for index, rod in workshop.leg.rods key index {
      if rod.touches(pin) { <Length from={hole_of(rod.from)} to={hole_of(rod.to)}/> }
    }
    :laying_rod(from) => <NewRod from={hole_of(from)}/>
  }
}

view NewRod(from: Hole) {
  live to = @pin_under_pointer.map(pin => hole_of(pin)) else editor.pointer else from

  <path class="new-rod" d={path_through([from.point(), @to.point()])}/>
  if @to != from { <Length from={from} to={@to}/> }
}

view DoomedRod() {
  if @pin_under_pointer is none
      and editor.pointer is some(hole)
      and rod_near(workshop.leg, hole) is some(index) {
    rod = workshop.leg.rods[index]
    <path class="doomed" d={path_through([hole_of(rod.from).point(), hole_of(rod.to).point()])}/>
  }
}

view Length(from: Hole, to: Hole) {
  (a, b) = (from.point(), to.point())
  middle = Point { x: (a.x + b.x) / 2, y: (a.y + b.y) / 2 }

  <text class="length" x={across(middle)} y={down(middle)}>
    {in_cm(distance(a, b)).to_fixed(1)}
  </text>
}
