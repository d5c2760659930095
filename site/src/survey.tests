import ./cliffs { cliffs }
import ./patterns { Pattern }
import ./trial { Outcome, design_of }

fn full_map(design: Design, cliff: Int, subject: Subject) -> Survey {
  var survey = Survey(design, cliffs[cliff], subject)
  while survey.next_change() is some(change) {
    expect survey.best() is none
    survey.add(Trial(design, cliffs[cliff], change))
  }

  survey
}

fn outcome_at(survey: Survey, change: Change) -> Outcome? {
  if survey.marks[change] is :tried(outcome, _, _) { outcome } else { none }
}

// A barred hole has no outcome.
fn those(survey: Survey, is_wanted: fn(Outcome?) -> Bool) -> List<Change> {
  survey.changes.filter(change => is_wanted(outcome_at(survey, change)))
}

// A summit's medals, seconds and cogs.
fn figures(survey: Survey, change: Change) -> (Int, Text, Int)? {
  :tried(:summit(medals, ticks), cost, _) = survey.marks[change] else return none
  (medals, (F64(ticks) / 180.0).to_fixed(1), cost)
}

test "the first leg's crank has 66 ways to the summit" {
  set_time_limit(120s)
  survey = full_map(Design(), 0, :pin(1))
  expect survey.changes.size == 121 and outcome_at(survey, :move(1, 7, 0)) == :ledge(5, false)
  expect those(survey, it => it is some(:summit(_, _))).size == 66
  expect those(survey, it => it is some(:summit(2, _))).size == 18
  expect those(survey, it => it is some(:jam(_))) == [:move(1, 11, -5), :move(1, 12, -5)]
  expect outcome_at(survey, :move(1, 12, -5)) == :jam(238)
  expect survey.best() == :move(1, 12, -4) and figures(survey, :move(1, 12, -4)) == (2, "4.6", 41)
}

test "a hole that's only as good as the present one isn't the best" {
  set_time_limit(120s)
  survey = full_map(design_of("c12.-4_a2.22_j28.28_j46.6_r1.3_r2.3_r1.4_r3.4_h4"), 0, :pin(1))
  expect those(survey, it => it is none).size == 50
  expect outcome_at(survey, :move(1, 13, -3)) == outcome_at(survey, :move(1, 12, -4))
  expect survey.best() == survey.present
}

test "Chebyshev's hoof is out of reach of The Needle, until it's moved" {
  set_time_limit(120s)
  far = full_map(design_of(Pattern.chebyshev.notation), 3, :pin(4))
  expect those(far, it => it == :ledge(0, false)).size == 121 and far.best() == far.present

  near = full_map(design_of(Pattern.chebyshev.notation.replace("j40.20", "j48.20")), 3, :pin(4))
  expect those(near, it => it is some(:summit(_, _))).size == 23
  expect those(near, it => it is some(:summit(3, _))).size == 10
  expect figures(near, :move(4, 52, 20)) is some((2, _, 43))
  expect near.best() == :move(4, 51, 18) and figures(near, :move(4, 51, 18)) == (3, "7.0", 41)
}

test "a crank beside its anchor has jams and barred holes" {
  set_time_limit(120s)
  survey = full_map(design_of("c11.3_a9.3_j25.31_r1.3_r2.3_h3"), 1, :pin(1))
  expect those(survey, it => it is some(:jam(_))).size == 50
  expect those(survey, it => it is none).size == 37
  expect survey.marks[:move(1, 9, 3)] == :barred(:hole_taken)
  expect survey.marks[:move(1, 14, 1)] == :barred(:past_limits)
  expect outcome_at(survey, :move(1, 14, 0)) == :ledge(3, false)
}

test "four holes end in icicles on Frozen Falls" {
  set_time_limit(120s)
  survey = full_map(design_of("w0.5_a7.-6_j7.-1_j45.-13_r1.3_r2.3_r1.4_r3.4_h4"), 4, :pin(4))
  icy = those(survey, it => it is some(:ledge(_, true)))
  expect icy == [:move(4, 48, -14), :move(4, 47, -16), :move(4, 46, -17), :move(4, 46, -18)]
  expect those(survey, it => it == :ledge(4, true)) == icy
}

fn delays(limb: Limb, from: Delay, to: Delay) -> List<Change> {
  var changes = List<Change>()
  for degrees in from..to + 1 by 5 { changes.push(:delay(limb, degrees)) }
  changes
}

test "two runs of delays get up The Zigzag" {
  set_time_limit(120s)
  design = design_of("w-3.4_a4.11_j54.-9_r1.3_r2.3_h3", "350.195.130.0")
  survey = full_map(design, 5, :delay(:far_hind))
  expect those(survey, it => it is some(:summit(3, _)))
    == delays(:far_hind, 80, 125) + delays(:far_hind, 285, 330)
  expect those(survey, it => it == :ledge(4, false)).size == 52 and survey.changes.size == 72
  expect survey.best() == :delay(:far_hind, 320)
  expect figures(survey, :delay(:far_hind, 320)) is some((3, "5.8", _))
}

test "the nearest delay may be round the dial" {
  set_time_limit(120s)
  design = design_of("c10.0_a2.22_j28.28_j48.6_r1.3_r2.3_r1.4_r3.4_h4")
  survey = full_map(design, 1, :delay(:far_fore))
  expect those(survey, it => it is some(:ledge(0..=3, _))).size == 72
  expect those(survey, it => it is some(:ledge(3, _))) == delays(:far_fore, 10, 35)
  expect survey.best() == :delay(:far_fore, 10)
}

test "a delay from a link has a mark of its own, between the notches" {
  survey = Survey(design_of("c10.0_h1", "0.358.0.0"), cliffs[0], :delay(:far_fore))
  expect survey.changes == delays(:far_fore, 0, 355) + delays(:far_fore, 358, 358)
}

// The order that a map's places are picked in, if their marks are all the same.
fn first_picks(subject: Subject) -> List<Change> {
  survey = Survey(Design(), cliffs[0], subject)
  survey.changes.sorted_by(change => remoteness(survey.present, change))[..6].list()
}

test "ties go to the nearest, then the higher or the smaller, then toward the rock" {
  expect first_picks(:pin(1))
    == [(7, 0), (7, 1), (8, 0), (6, 0), (7, -1), (8, 1)].map(((x, y)) => Change.move(1, x, y))
  expect first_picks(:delay(:near_hind))
    == [0, 5, 355, 10, 350, 15].map(degrees => Change.delay(:near_hind, degrees))
}
