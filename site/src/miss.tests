import ./cliffs { cliffs }
import ./gait { Preset }
import ./ladders { attempt, ladder, wheel }
import ./patterns { Pattern }

fn miss_of(climb: Climb) -> Miss { miss_in(climb) else panic("there's no miss") }

// While the ibex sits, its fore hooves go round a circle of 30 cm whose middle is 84 cm up.

test "a ledge above the loop is missed at the loop's top" {
  climb = attempt(wheel, :pronk, ladder([120, 900]))
  miss = miss_of(climb)
  expect (miss.limb, miss.ledge, miss.fault) == (:near_fore, 1, :too_low)
  expect miss.gap() / 100 == 60 and not miss.is_mistimed(climb)
  expect miss.placed_loop(climb)[0] == Point { x: 0, y: 114_000 }
}

test "a ledge beyond the loop is missed at the loop's side" {
  miss = miss_of(attempt(wheel, :pronk, ladder([84, 900], left: 33)))
  expect miss.fault == :too_near and miss.gap() == 3000
  expect miss.hoof == Point { x: 30_000, y: 84_000 }
    and miss.target == Point { x: 33_000, y: 84_000 }
}

test "a ledge that the hoof only rises past is measured from the way down" {
  miss = miss_of(attempt(wheel, :pronk, ladder([84, 900], left: -35, right: 26)))
  expect miss.fault == :too_far and miss.gap() == 4000
}

test "a ledge that the fore hooves have used can still be missed by a hind one" {
  climb = attempt(wheel, :walk, ladder([70, 99, 300]))
  expect climb.highest_ledge(climb.last_tick()) == 2
  miss = miss_of(climb)
  expect (miss.limb, miss.ledge, miss.fault) == (:near_hind, 2, :too_high)
}

test "a loop that comes down onto the ledge puts the blame on the timing" {
  climb = attempt(wheel, :pronk, ladder([70, 99, 135, 160, 200]))
  expect miss_of(climb).is_mistimed(climb)
}

test "every failed climb has a miss, whose hoof is on the loop that's drawn" {
  pattern = each(Pattern.rocker, Pattern.apprentice, Pattern.chebyshev, Pattern.jansen)
  climb =
    attempt(pattern.notation, each(Preset.walk, Preset.pronk), cliffs[each(1..cliffs.size)].ledges)
  miss = miss_of(climb)
  expect miss.placed_loop(climb).has(miss.hoof)
}
