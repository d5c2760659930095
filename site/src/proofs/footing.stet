// What `step` knows of a height that it's trying, before there's a stance to speak of.
part of footing

spec fn is_blocked(ledges: [Ledge], hooves: [Hoof], reaches: [Point], height: Int) -> Bool {
  any limb_index, reach in reaches {
    any index, ledge in ledges {
      sinks(hooves[limb_index], reach.x, reach.y + height, index, ledge)
    }
  }
}

spec fn is_standing(ledges: [Ledge], hooves: [Hoof], reaches: [Point], height: Int) -> Bool {
  any limb_index, reach in reaches { hooves[limb_index].lands_at(reach.raised(height), ledges) }
}

spec fn Hoof.lands_at(self, at: Point, ledges: [Ledge]) -> Bool {
  any index, ledge in ledges { ledge.y == at.y and @is_over(at.x, index, ledge) }
}

proof fn blocked_is_stopped(
  ledges: [Ledge],
  before: Stance,
  reaches: [Point],
  after: Stance,
  lower: Int,
) {
  require after.hooves.size == reaches.size and before.hooves.size == reaches.size
  require every limb_index, reach in reaches {
    after.hooves[limb_index].at.x == reach.x
      and after.hooves[limb_index].at.y == reach.y + after.height
  }

  require is_blocked(ledges, before.hooves, reaches, lower)
  claim is_stopped_above(ledges, before, after, lower)
}
