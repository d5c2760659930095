// The climbs that hold a cliff's records, kept with their designs so that they can be brought back.
import json { Json }
import ./assembly { Assembly, driven_part }
import ./cliffs { Cliff }
import ./climb { Climb, Ibex }
import ./cost { bill_for }
import ./design { Design }
import ./gait { Gait }
import ./leg { Leg }
import ./medals { Score, score_of }
import ./turn { Turn }

pub data Win { design: Design, score: Score }
pub Win is Json

// The design is the one that climbed, whatever is on the board by now.
pub fn win_of(climb: Climb) -> Win? {
  claim (result is none) == (score_of(climb) is none)
  claim if result is some(win) {
    score_of(climb) == win.score
      and win.design.leg == climb.ibex.turn.leg
      and win.design.gait == climb.ibex.gait
  }

  score = try score_of(climb)
  Win { design: climb.ibex.design(), score }
}

// A win's design climbs that cliff again in exactly its time, and costs exactly its cogs.
pub proof fn does_it_again(leg: Leg, gait: Gait, cliff: Cliff) {
  claim if Assembly(leg).loose_pins.is_empty()
      and win_of(Climb(Ibex { turn: Turn(driven_part(leg)), gait }, cliff.ledges)) is some(win) {
    again = Ibex { turn: Turn(driven_part(win.design.leg)), gait: win.design.gait }
    win.design == Design { leg, gait }
      and score_of(Climb(again, cliff.ledges)) == win.score
      and bill_for(win.design.leg).total == win.score.cost
  }
}

// The best time and the best cost may come from different climbs, so each has its own.
pub data Bests { fastest: Win, cheapest: Win }
pub Bests is Json

fn Bests.add(edit self, win: Win) {
  (score, fast, cheap) = (win.score, @fastest.score, @cheapest.score)
  if (score.ticks, score.cost) < (fast.ticks, fast.cost) { @fastest = win }
  if (score.cost, score.ticks) < (cheap.cost, cheap.ticks) { @cheapest = win }
}

// Its keys are positions in the list of cliffs.
pub data Cabinet { bests: Map<Int, Bests> = Map() }
pub Cabinet is Json

pub fn Cabinet.add(edit self, cliff: Int, win: Win) {
  // A win is kept whole, and takes a place just when it does better than the one that's there.
  spec before = (old @bests).get(cliff) else Bests { fastest: win, cheapest: win }
  claim @bests.get(cliff) is some(now)
    and now.fastest
      == (if is_faster(win.score, before.fastest.score) { win } else { before.fastest })
    and now.cheapest
      == (if is_cheaper(win.score, before.cheapest.score) { win } else { before.cheapest })
  claim every other: Int {
    other == cliff or @bests.get(other) == (old @bests).get(other)
  }

  // A player who equals or beats a record always has a design to bring back that does as well.
  claim every record: Score {
    offers = @offers(cliff, record)
    (win.score.ticks > record.ticks or any it in offers { it.win.score.ticks <= record.ticks })
      and (win.score.cost > record.cost or any it in offers { it.win.score.cost <= record.cost })
  }

  @bests.get_or_insert(cliff, Bests { fastest: win, cheapest: win }).add(win)
}

spec fn is_faster(a: Score, b: Score) -> Bool {
  a.ticks < b.ticks or (a.ticks == b.ticks and a.cost < b.cost)
}

spec fn is_cheaper(a: Score, b: Score) -> Bool {
  a.cost < b.cost or (a.cost == b.cost and a.ticks < b.ticks)
}

pub table Title | label: Str {
  best          | "Best"
  fastest       | "Fastest"
  cheapest      | "Cheapest"
}

pub data Offer { key title: Title, win: Win }

// The wins that can be brought back. A record from before designs were kept may be better than any.
pub fn Cabinet.offers(self, cliff: Int, record: Score) -> List<Offer> {
  // Each is one of this cliff's own wins, and has as good a time or cost as its title says.
  claim every offer in result {
    @bests.get(cliff) is some(kept)
      and offer.win == (if offer.title == :cheapest { kept.cheapest } else { kept.fastest })
      and (offer.title == :cheapest or offer.win.score.ticks <= record.ticks)
      and (offer.title == :fastest or offer.win.score.cost <= record.cost)
  }

  Bests { fastest, cheapest } = @bests.get(cliff) else return []
  var offers = List<Offer>()
  if fastest.score.ticks <= record.ticks {
    if fastest.score.cost <= record.cost { return [Offer { title: :best, win: fastest }] }
    offers.push(Offer { title: :fastest, win: fastest })
  }

  if cheapest.score.cost <= record.cost { offers.push(Offer { title: :cheapest, win: cheapest }) }
  offers
}

// Whether the offers have the record's time and its cost between them.
pub fn account_for(offers: [Offer], record: Score) -> Bool {
  offers.any(offer => offer.win.score.ticks <= record.ticks)
    and offers.any(offer => offer.win.score.cost <= record.cost)
}
