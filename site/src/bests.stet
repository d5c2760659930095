// The climbs that hold a cliff's records, kept with their designs so that they can be brought back.
import json { Json }
import ./climb { Climb }
import ./medals { Score, score_of }
import ./notebook { Design }

pub data Win { design: Design, score: Score }
pub Win is Json

// The design is the one that climbed, whatever is on the board by now.
pub fn win_of(climb: Climb) -> Win? {
  score = try score_of(climb)
  Win { design: Design { leg: climb.ibex.turn.leg, gait: climb.ibex.gait }, score }
}

// The best time and the best cost may come from different climbs, so each has its own.
pub data Bests { fastest: Win, cheapest: Win }
pub Bests is Json

fn Bests.add(edit self, win: Win) {
  (score, fast, cheap) = (win.score, @fastest.score, @cheapest.score)
  if (score.ticks, score.cost) < (fast.ticks, fast.cost) { @fastest = win }
  if (score.cost, score.ticks) < (cheap.cost, cheap.ticks) { @cheapest = win }
}

// This is what the browser keeps. Its keys are positions in the list of cliffs.
pub data Cabinet { bests: Map<Int, Bests> = Map() }
pub Cabinet is Json

pub fn Cabinet.add(edit self, cliff: Int, win: Win) {
  @bests.get_or_insert(cliff, Bests { fastest: win, cheapest: win }).add(win)
}

pub table Title | label: Str {
  best          | "Best"
  fastest       | "Fastest"
  cheapest      | "Cheapest"
}

pub data Offer { key title: Title, win: Win }

// The wins that can be brought back. A record from before designs were kept may be better than any.
pub fn Cabinet.offers(self, cliff: Int, record: Score) -> List<Offer> {
  Bests { fastest, cheapest } = @bests.get(cliff) else return []
  var offers = List<Offer>()
  if fastest.score.ticks <= record.ticks {
    if fastest.score.cost <= record.cost { return [Offer { title: :best, win: fastest }] }
    offers.push(Offer { title: :fastest, win: fastest })
  }

  if cheapest.score.cost <= record.cost { offers.push(Offer { title: :cheapest, win: cheapest }) }
  offers
}

// Whether the offers have the record's time and its cost between them.
pub fn account_for(offers: [Offer], record: Score) -> Bool {
  offers.any(offer => offer.win.score.ticks <= record.ticks)
    and offers.any(offer => offer.win.score.cost <= record.cost)
}
