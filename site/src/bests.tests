import ./gait { Gait }

// Designs are told apart by a number, which is hidden in their delays.
fn numbered(number: Int, score: Score) -> Win {
  Win { design: Design { ..Design(), gait: Gait { delays: [number, 0, 0, 0] } }, score }
}

// The titles and numbers of the climbs that are offered after these, each of which is a time and a
// cost. The last part says whether they account for the record.
fn offered(climbs: [(Int, Int)], old_record: (Int, Int)? = none) -> (List<(Title, Int)>, Bool) {
  var bests = Bests {}
  if old_record is some((ticks, cost)) { bests.add_score(0, Score { ticks, cost }) }
  for number, (ticks, cost) in climbs { bests.add_win(0, numbered(number, Score { ticks, cost })) }

  best = bests.by_cliff.get(0) else return ([], false)
  (best.offers().map(it => (it.title, Int(it.win.design.gait.delays[0]))), best.is_all_on_offer())
}

test "a climb that's a tick faster or a cog cheaper is better, and one that ties isn't" {
  expect offered([(844, 40), (843, 40)]) == ([(:best, 1)], true)
  expect offered([(843, 40), (843, 39)]) == ([(:best, 1)], true)
  expect offered([(843, 40), (843, 40), (844, 40), (843, 41)]) == ([(:best, 0)], true)
}

test "the fastest and the cheapest are both kept, until one climb is both" {
  expect offered([(843, 40), (1048, 37), (900, 38)]) == ([(:fastest, 0), (:cheapest, 1)], true)
  expect offered([(1048, 37), (843, 40), (843, 37)]) == ([(:best, 2)], true)
}

test "an old record's time and cost each wait for a climb that equals or beats them" {
  expect offered([], old_record: (843, 37)) == ([], false)
  expect offered([(844, 38)], old_record: (843, 37)) == ([], false)
  expect offered([(843, 40)], old_record: (843, 37)) == ([(:fastest, 0)], false)
  expect offered([(1048, 37)], old_record: (843, 37)) == ([(:cheapest, 0)], false)
  expect offered([(1048, 37), (843, 40)], old_record: (843, 37))
    == ([(:fastest, 1), (:cheapest, 0)], true)
  expect offered([(843, 37)], old_record: (843, 37)) == ([(:best, 0)], true)
}

// There are few times and costs, so that many climbs tie.
type Few = Int where 1 <= it <= 4
type Climbs = List<(Few, Few)> where it.size <= 20

test "the offers are those of a player who writes every climb down" (
  some_climbs: Climbs,
  old_record: (Few, Few)?,
) {
  climbs = some_climbs.map(((ticks, cost)) => (Int(ticks), Int(cost)))
  before = old_record.map(((ticks, cost)) => (Int(ticks), Int(cost)))
  all = if before is some(record) { climbs + [record] } else { climbs }
  best_time = all.map(climb => climb.0).min() else return
  best_cost = all.map(climb => climb.1).min() else return

  // Sorts are stable, so the earlier of two equal climbs comes first.
  numbers = List.filled_by(climbs.size, number => Int(number))
  fast = numbers.filter(n => climbs[n].0 == best_time).sorted_by(n => climbs[n].1)
  cheap = numbers.filter(n => climbs[n].1 == best_cost).sorted_by(n => climbs[n].0)
  expected: (List<(Title, Int)>, Bool) = match (fast.first(), cheap.first()) {
    (some(a), some(b)) if a == b => ([(:best, a)], true)
    (some(a), some(b)) => ([(:fastest, a), (:cheapest, b)], true)
    (some(a), none) => ([(:fastest, a)], false)
    (none, some(b)) => ([(:cheapest, b)], false)
    (none, none) => ([], false)
  }

  expect offered(climbs, old_record: before) == expected
}
