// What the board shows about the edit in hand: rings to take hold of, and the rod that's being
// laid.
import ./editor
import ./geometry { Hole, Point, distance, in_cm }
import ./leg { axle, crank_pin }
import ./plot { across, down, path_through }
import ./tools { grasp, pin_near, rod_near }
import ./workshop

live pin_under_pointer = if editor.pointer is some(hole) {
  pin_near(workshop.leg, hole)
} else {
  none
}

fn hole_of(pin: Int) -> Hole { workshop.leg.pins[pin].at }

pub fn name_of(pin: Int) -> Str {
  if workshop.leg.hoof == pin { return "Hoof" }
  if pin == axle { return "Axle" }
  if pin == crank_pin { return "Crank pin" }
  if workshop.leg.pins[pin].is_anchor { "Anchor" } else { "Joint" }
}

fn steer(event: KeyEvent, pin: Int) {
  step = if event.shift { 5 } else { 1 }
  match event.key {
    "ArrowLeft" => editor.nudge(pin, -step, 0)
    "ArrowRight" => editor.nudge(pin, step, 0)
    "ArrowUp" => editor.nudge(pin, 0, step)
    "ArrowDown" => editor.nudge(pin, 0, -step)
    "Enter" | " " if editor.tool != :move => editor.press(editor.pointer else hole_of(pin))
    else => return
  }

  event.prevent_default()
}

pub view Handles() {
  for index, pin in workshop.leg.pins key index {
    <circle
      class="handle"
      class.near={@pin_under_pointer == index}
      class.loose={workshop.loose_pins.has(index)}
      cx={pin.at.x}
      cy={-pin.at.y}
      r={in_cm(grasp)}
      role="button"
      tabindex="0"
      aria-label="{name_of(index)} at {pin.at.x}, {pin.at.y}"
      on.focus={if editor.tool != :move { editor.point_at(pin.at) }}
      on.keydown={steer(event, index)}
    />
  }
  if editor.tool != :move and editor.pointer is some(hole) {
    <path class="crosshair" d="M {hole.x - 2} {-hole.y} h 4 m -2 -2 v 4"/>
  }
  match editor.gesture {
    :idle => if editor.tool == :erase { <DoomedRod/> } else { <Captions/> }
    :dragging(pin, _) => for index, rod in workshop.leg.rods key index {
      if rod.touches(pin) { <Length from={hole_of(rod.from)} to={hole_of(rod.to)}/> }
    }
    :laying_rod(from) => <NewRod from={hole_of(from)}/>
  }
}

view Captions() {
  <text class="caption" x={hole_of(crank_pin).x} y={8 - hole_of(crank_pin).y}>"crank"</text>
  if workshop.leg.hoof is some(hoof) {
    <text class="caption" x={hole_of(hoof).x + 9} y={-hole_of(hoof).y}>"hoof"</text>
  }
}

view NewRod(from: Hole) {
  live to = @pin_under_pointer.map(pin => hole_of(pin)) else editor.pointer else from

  <path class="new-rod" d={path_through([from.point(), @to.point()])}/>
  if @to != from { <Length from={from} to={@to}/> }
}

view DoomedRod() {
  if @pin_under_pointer is none
      and editor.pointer is some(hole)
      and rod_near(workshop.leg, hole) is some(index) {
    rod = workshop.leg.rods[index]
    <path class="doomed" d={path_through([hole_of(rod.from).point(), hole_of(rod.to).point()])}/>
  }
}

view Length(from: Hole, to: Hole) {
  (a, b) = (from.point(), to.point())
  middle = Point { x: (a.x + b.x) / 2, y: (a.y + b.y) / 2 }

  <text class="length" x={across(middle)} y={down(middle)}>
    {in_cm(distance(a, b)).to_fixed(1)}
  </text>
}
