// Each cliff's record, with the climbs that hold it, so that their designs can be brought back.
import json { Json }
import ./assembly { Assembly, driven_part }
import ./cliffs { Cliff }
import ./climb { Climb, Ibex }
import ./cost { bill_for }
import ./design { Design }
import ./gait { Gait }
import ./leg { Leg }
import ./medals { Score, score_of }
import ./turn { Turn }

pub data Win { design: Design, score: Score }
pub Win is Json

// The design is the one that climbed, whatever is on the board by now.
pub fn win_of(climb: Climb) -> Win? {
  claim (result is none) == (score_of(climb) is none)
  claim if result is some(win) {
    score_of(climb) == win.score
      and win.design.leg == climb.ibex.turn.leg
      and win.design.gait == climb.ibex.gait
  }

  score = try score_of(climb)
  Win { design: climb.ibex.design(), score }
}

// A win's design climbs that cliff again in exactly its time, and costs exactly its cogs.
pub proof fn does_it_again(leg: Leg, gait: Gait, cliff: Cliff) {
  claim if Assembly(leg).loose_pins.is_empty()
      and win_of(Climb(Ibex { turn: Turn(driven_part(leg)), gait }, cliff.ledges)) is some(win) {
    again = Ibex { turn: Turn(driven_part(win.design.leg)), gait: win.design.gait }
    win.design == Design { leg, gait }
      and score_of(Climb(again, cliff.ledges)) == win.score
      and bill_for(win.design.leg).total == win.score.cost
  }
}

// The best time and the best cost may come from different climbs, so each has its own.
pub data Wins { fastest: Win, cheapest: Win }

fn Wins.add(edit self, win: Win) {
  (score, fast, cheap) = (win.score, @fastest.score, @cheapest.score)
  if (score.ticks, score.cost) < (fast.ticks, fast.cost) { @fastest = win }
  if (score.cost, score.ticks) < (cheap.cost, cheap.ticks) { @cheapest = win }
}

// The record is a cliff's best time and its best cost, so no medal is ever lost. One from before
// designs were kept may be better than the wins, or have none.
pub data Best { record: Score, wins: Wins? = none }

// Its keys are positions in the list of cliffs.
pub data Bests { by_cliff: Map<Int, Best> = Map() }

// The cliff's record is at least as fast and as cheap as this score.
pub spec fn Bests.has_record(self, cliff: Int, score: Score) -> Bool {
  @by_cliff.get(cliff) is some(best)
    and best.record.ticks <= score.ticks
    and best.record.cost <= score.cost
}

// The cliff keeps a win that's at least as fast as this score, and one that's at least as cheap.
pub spec fn Bests.has_designs_for(self, cliff: Int, score: Score) -> Bool {
  @by_cliff.get(cliff) is some(best)
    and best.wins is some(kept)
    and kept.fastest.score.ticks <= score.ticks
    and kept.cheapest.score.cost <= score.cost
}

pub fn Bests.add_score(edit self, cliff: Int, score: Score) {
  // The record gets just the better time and the better cost, and nothing else changes.
  spec before = (old @by_cliff).get(cliff) else Best { record: score }
  claim @by_cliff.get(cliff) is some(now)
    and is_better_of(now.record, before.record, score)
    and now.wins == before.wins
  claim every other: Int {
    other == cliff or @by_cliff.get(other) == (old @by_cliff).get(other)
  }

  edit record = @by_cliff.get_or_insert(cliff, Best { record: score }).record
  record = Score { ticks: min(record.ticks, score.ticks), cost: min(record.cost, score.cost) }
}

pub fn Bests.add_win(edit self, cliff: Int, win: Win) {
  // A win is kept whole, and takes a place just when it does better than the one that's there.
  spec before = (old @by_cliff).get(cliff) else Best { record: win.score }
  spec held = before.wins else Wins { fastest: win, cheapest: win }
  claim @by_cliff.get(cliff) is some(now)
    and is_better_of(now.record, before.record, win.score)
    and now.wins is some(kept)
    and kept.fastest == (if is_faster(win.score, held.fastest.score) { win } else { held.fastest })
    and kept.cheapest
      == (if is_cheaper(win.score, held.cheapest.score) { win } else { held.cheapest })
  claim every other: Int {
    other == cliff or @by_cliff.get(other) == (old @by_cliff).get(other)
  }

  // A player who equals or beats a record always has a design to bring back that does as well.
  claim @by_cliff.get(cliff) is some(now) and every record: Score {
    offers = Best { ..now, record }.offers()
    (win.score.ticks > record.ticks or any it in offers { it.win.score.ticks <= record.ticks })
      and (win.score.cost > record.cost or any it in offers { it.win.score.cost <= record.cost })
  }

  @add_score(cliff, win.score)
  edit wins = @by_cliff[cliff].wins
  if edit wins is some(kept) { kept.add(win) } else { wins = Wins { fastest: win, cheapest: win } }
}

spec fn is_better_of(record: Score, a: Score, b: Score) -> Bool {
  (record.ticks <= a.ticks and record.ticks <= b.ticks)
    and (record.cost <= a.cost and record.cost <= b.cost)
    and (record.ticks == a.ticks or record.ticks == b.ticks)
    and (record.cost == a.cost or record.cost == b.cost)
}

spec fn is_faster(a: Score, b: Score) -> Bool {
  a.ticks < b.ticks or (a.ticks == b.ticks and a.cost < b.cost)
}

spec fn is_cheaper(a: Score, b: Score) -> Bool {
  a.cost < b.cost or (a.cost == b.cost and a.ticks < b.ticks)
}

pub table Title | label: Str {
  best          | "Best"
  fastest       | "Fastest"
  cheapest      | "Cheapest"
}

pub data Offer { key title: Title, win: Win }

// The wins that can be brought back, which are those that have the record's time or its cost.
pub fn Best.offers(self) -> List<Offer> {
  // Each is one of this cliff's own wins, and has as good a time or cost as its title says.
  claim every offer in result {
    @wins is some(kept)
      and offer.win == (if offer.title == :cheapest { kept.cheapest } else { kept.fastest })
      and (offer.title == :cheapest or offer.win.score.ticks <= @record.ticks)
      and (offer.title == :fastest or offer.win.score.cost <= @record.cost)
  }

  Wins { fastest, cheapest } = @wins else return []
  var offers = List<Offer>()
  if fastest.score.ticks <= @record.ticks {
    if fastest.score.cost <= @record.cost { return [Offer { title: :best, win: fastest }] }
    offers.push(Offer { title: :fastest, win: fastest })
  }

  if cheapest.score.cost <= @record.cost { offers.push(Offer { title: :cheapest, win: cheapest }) }
  offers
}

// Whether the offers have the record's time and its cost between them.
pub fn Best.is_all_on_offer(self) -> Bool {
  scores = @offers().map(offer => offer.win.score)
  scores.any(score => score.ticks <= @record.ticks)
    and scores.any(score => score.cost <= @record.cost)
}
