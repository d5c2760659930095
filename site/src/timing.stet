// The four limbs' delays, each over a chart of when its hoof comes down.
import ./editor
import ./gait { Limb, Preset, notch }
import ./geometry { full_turn }
import ./rhythm { delayed, downstroke, lulls, runs }
import ./scout
import ./workshop

live gait = workshop.design.gait
live lane = workshop.cliff.lane()
live stroke = downstroke(workshop.turn, @lane.0, @lane.1)
live gaps = lulls(@stroke, @gait)

pub view Timing() {
  live idle_degrees = @gaps.count(is_idle => is_idle)

  <section class="panel">
    <h2>"Timing"</h2>
    <div class="segmented" role="group" aria-label="Gaits">
      for preset in Preset.all {
        <button
          class="small"
          aria-pressed={@gait == preset.gait}
          on.click={editor.choose_gait(preset.gait)}
        >
          {preset.label}
        </button>
      }
    </div>
    for limb in Limb.all { <LimbDelay limb={limb}/> }
    <div id="lulls">
      <Chart flags={@gaps}/>
      <p class="muted">
        if workshop.turn.jam_angle() is not none {
          "The leg can’t finish its turn."
        } else if @idle_degrees == 0 {
          "Some hoof is always coming down in the ledges’ lane."
        } else {
          "For {@idle_degrees}° of each turn, no hoof is coming down in the ledges’ lane."
        }
      </p>
    </div>
  </section>
}

view LimbDelay(limb: Limb) {
  live delay = @gait.delays[Int(limb)]

  // A browser's slider can go on following a finger that has begun to scroll, so it's replaced.
  var interruptions = 0

  fn interrupt() {
    workshop.discard_draft()
    @interruptions += 1
  }

  <div class="limb {limb.name}">
    <span>{limb.label}</span>
    <span class="number muted">"{@delay}° late"</span>
    <button
      id="scout-{limb.name}"
      class="small"
      aria-label="Scout the {limb.label.lower_ascii()} delay"
      on.click={scout.open(:delay(limb))}
    >
      "Scout"
    </button>
    <Chart flags={delayed(@stroke, @gait, limb)}/>

    // A key's step ends with `change`. A pointer's ends with `pointerup`, since no `change` comes
    // if it lets go where it began, and its draft would be left open.
    <input
      key={@interruptions}
      type="range"
      aria-label="{limb.label} delay"
      min="0"
      max={full_turn - notch}
      step={notch}
      value={@delay}
      on.input={workshop.draft_delay(limb, value)}
      on.change={workshop.commit()}
      on.pointerdown={if event.touch or event.pen { workshop.begin_tentative_draft() }}
      on.pointerup={workshop.commit()}
      on.pointercancel={interrupt()}
    />
  </div>
}

view Chart(flags: [Bool]) {
  <svg viewBox="0 0 {full_turn} 1" preserveAspectRatio="none" aria-hidden="true">
    <path d={runs(flags).map(((from, to)) => "M {from} 0.5 H {to}").join(" ")}/>
  </svg>
}
