// The texts that the game has saved. They're written out, so that they can't change with its types.
import test_tabs { BrowserTab, open_blank_tab }

const at_a_walk = `"gait":{"delays":[90,270,0,180]}}`

const five_rods = `"rods":[{"from":0,"to":1},{"from":1,"to":3},{"from":2,"to":3},`
  + `{"from":1,"to":4},{"from":3,"to":4}],"hoof":4,"is_clockwise":true},`

// This is the starting leg, with its crank's pin at (11, 0).
pub const saved_winner = `{"leg":{"pins":[`
  + `{"at":{"x":0,"y":0},"is_anchor":true},{"at":{"x":11,"y":0},"is_anchor":false},`
  + `{"at":{"x":2,"y":22},"is_anchor":true},{"at":{"x":28,"y":28},"is_anchor":false},`
  + `{"at":{"x":46,"y":6},"is_anchor":false}],`
  + five_rods
  + at_a_walk

pub const saved_starter = saved_winner.replace(`"x":11`, `"x":7`)

pub const saved_lambda = `{"leg":{"pins":[`
  + `{"at":{"x":0,"y":0},"is_anchor":true},{"at":{"x":0,"y":-10},"is_anchor":false},`
  + `{"at":{"x":0,"y":20},"is_anchor":true},{"at":{"x":20,"y":5},"is_anchor":false},`
  + `{"at":{"x":40,"y":20},"is_anchor":false}],`
  + five_rods
  + at_a_walk

pub const saved_rocker = `{"leg":{"pins":[`
  + `{"at":{"x":0,"y":0},"is_anchor":true},{"at":{"x":7,"y":0},"is_anchor":false},`
  + `{"at":{"x":6,"y":-24},"is_anchor":true},{"at":{"x":44,"y":-20},"is_anchor":false}],`
  + `"rods":[{"from":0,"to":1},{"from":1,"to":3},{"from":2,"to":3}],"hoof":3,"is_clockwise":true},`
  + at_a_walk

pub const saved_trotter = saved_rocker.replace("[90,270,0,180]", "[180,0,0,180]")

pub const winners_score = `{"ticks":843,"cost":40}`
pub const lambdas_score = `{"ticks":1048,"cost":37}`

pub fn saved_win(design: Str, score: Str) -> Text { "\{\"design\":{design},\"score\":{score}\}" }

// Each design after the first is an edit, and `now` is the position of the one on the board.
pub fn saved_steps(designs: [Text], now: Int) -> Text {
  steps = List.filled_by(
    designs.size,
    number => "\{\"design\":{designs[number]},\"edit_number\":{number},\"is_borrowed\":false\}",
  )
  "\{\"steps\":[{steps.join(",")}],\"now\":{now},\"edits\":{designs.size - 1}\}"
}

// Opens the game in a browser that has these keys and texts.
pub fn open_saved(texts: [(Text, Text)]) -> BrowserTab {
  tab = open_blank_tab()
  for (key, text) in texts { tab.store(:local, key, text) }
  tab.visit("/")
  tab
}
