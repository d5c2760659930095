// The workbench: the board, with its tools above it and its crank below.
import icons { Icon }
import ./board { Board }
import ./editor
import ./geometry { Point, full_turn, in_cm }
import ./toolbar { PatternBook, Toolbar }
import ./verdict { jam_reason }
import ./workshop

const degrees_per_ms = 0.12

var is_spinning = not Window.matches_media("(prefers-reduced-motion: reduce)")
var spin = 0.0
live degrees = @spin.to_int_clamped(0, full_turn - 1)

task keep_spinning {
  run while @is_spinning

  var last_frame = await Window.next_frame()
  loop {
    now = await Window.next_frame()
    @spin = (@spin + (now - last_frame) * degrees_per_ms).floor_mod(F64(full_turn))
    last_frame = now
  }
}

fn turn_by_hand(to: Int) {
  @is_spinning = false
  @spin = F64(to)
}

pub view Bench() {
  <section class="bench" aria-label="Workbench">
    <Toolbar/>
    <p class="advice">{editor.tool.advice}</p>
    <div class="sheet" style.--board-shape="{board.view_width} / {board.view_height}">
      <Board degrees={@degrees}/>
    </div>
    <footer>
      <Diagnosis/>
      <CrankHandle/>
    </footer>
  </section>
}

view Diagnosis() {
  live loose = workshop.loose_pins.size

  <p id="diagnosis" role="status">
    if @loose > 0 {
      <strong class="warning">"{@loose.with_noun("pin is", "pins are")} loose. "</strong>
      "A pin needs rods to two pins that are already held."
    } else if workshop.turn.jam_angle() is some(angle)
        and workshop.turn.jam_cause() is some(cause) {
      <strong class="danger">"It jams at {angle}°. "</strong>
      {jam_reason(cause)}
    } else if workshop.leg.hoof is none {
      <strong class="warning">"There’s no hoof yet. "</strong>
      "Mark a moving pin with the Hoof tool."
    } else {
      <strong class="success">"It turns freely. "</strong>
      "The loop is {extent(point => point.y)} cm tall and {extent(point => point.x)} cm wide."
    }
  </p>
}

fn extent(coordinate: fn(Point) -> Int) -> Text {
  values = workshop.hoof_loop.map(coordinate)
  in_cm((values.max() else 0) - (values.min() else 0)).to_fixed(0)
}

view CrankHandle() {
  <div class="crank-handle">
    <button
      class="ghost icon"
      aria-label={if @is_spinning { "Stop the crank" } else { "Spin the crank" }}
      on.click={@is_spinning = not @is_spinning}
    >
      <Icon name={if @is_spinning { icons.pause } else { icons.play }}/>
    </button>
    <input
      type="range"
      aria-label="Crank angle"
      min="0"
      max={full_turn - 1}
      value={@degrees}
      on.pointerdown={@is_spinning = false}
      on.input={turn_by_hand(value)}
    />
    <span id="crank-angle" class="number">"{workshop.turn.angle_after(@degrees)}°"</span>
    <PatternBook/>
  </div>
}
