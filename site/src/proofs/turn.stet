// A leg whose knees are all but where they're drawn rounds to exactly that.
part of turn

proof fn comes_home(leg: Leg, assembly: Assembly, proposal: [Vec2<F64>], pose: Pose) {
  require identical(assembly.drawn, leg.pins.map(pin => pin.at.place()))
  require is_driven_to(leg, 360, pose) and has_joints_of(leg, proposal, pose)
  require every knee in assembly.knees { is_at(proposal[knee.pin], assembly.drawn[knee.pin]) }
  claim every index, pin in leg.pins {
    is_placed = pin.is_anchor or index == 1 or any knee in assembly.knees { knee.pin == index }
    not is_placed or pose.pins[index] == pin.at.point()
  }

  prove every index, pin in leg.pins {
    if is_at(proposal[index], pin.at.place())
        and is_nearest_point(proposal[index], pose.pins[index]) {
      pose.pins[index] == pin.at.point()
    }
  } by {
    rounds_to_hole(pin.at, proposal[index], pose.pins[index])
  }
}

proof fn rounds_to_hole(hole: Hole, place: Vec2<F64>, point: Point) {
  claim if is_at(place, hole.place()) and is_nearest_point(place, point) { point == hole.point() }
}
