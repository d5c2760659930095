// The cliff's side of the page: the picture, and the buttons and words beneath it.
import icons { Icon }
import ./cliffs { cliffs }
import ./climb { Climb }
import ./clock { seconds }
import ./editor
import ./ledges { summit_number, top_shelf_number }
import ./medals { score_of }
import ./playback
import ./scene { Scene }
import ./session
import ./trophies { go_to_cliff }
import ./verdict
import ./workshop

pub fn begin_climb() {
  editor.cancel()
  playback.start()
  Window.scroll_into_view("stage")
}

pub view Stage() {
  <section id="stage" aria-label="Cliff">
    <div class="picture">
      <Scene/>
      if playback.climb is some(climb) { <Progress climb={climb}/> }
    </div>
    <footer tabindex="-1">
      <div id="report" role="status"><Report/></div>
      if playback.phase != :climbing and playback.climb is some(climb) {
        <input
          type="range"
          aria-label="Moment of the climb"
          min="0"
          max={climb.last_tick()}
          value={playback.tick}
          on.input={playback.scrub_to(value)}
        />
      }
      <div class="buttons"><Buttons/></div>
    </footer>
  </section>
}

view Progress(climb: Climb) {
  live ledge = climb.highest_ledge(playback.tick)

  <p id="progress">
    if @ledge == 0 {
      "Ground"
    } else if @ledge == summit_number(climb.ledges) {
      "Summit"
    } else {
      "Highest grip: ledge {@ledge} of {top_shelf_number(climb.ledges)}"
    }
    " · {seconds(playback.tick)}"
  </p>
}

view Report() {
  if playback.phase != :climbing and playback.climb is some(climb) {
    <h2>{verdict.headline(climb)}</h2>
    if playback.miss is some(miss) {
      <p>
        "{verdict.account(climb, miss)} "
        <span class="muted">
          if playback.has_new_loop {
            "The dashed loop is your new one."
          } else {
            {verdict.advice(climb, miss)}
          }
        </span>
      </p>
    } else if score_of(climb) is some(score) {
      <p>
        "{verdict.race_result(workshop.cliff, score)} "
        {verdict.budget_result(workshop.cliff, score)}
      </p>
    } else if climb.ending is :jammed(_) and climb.ibex.turn.jam_cause() is some(cause) {
      <p>{verdict.jam_report(cause)}</p>
    }
    if climb.ending != :summit {
      <small class="muted">"The Scout can try small changes to a pin or a delay for you."</small>
    }
  } else {
    <h2>{workshop.cliff.name}</h2>
    <p>{workshop.cliff.hint}</p>
  }
  if not playback.can_start {
    <p class="warning">"To climb, the leg needs a hoof and no loose pins."</p>
  }
}

view Buttons() {
  live is_climbing = playback.phase == :climbing
  live next = session.cliff_index + 1
  live can_move_on = not @is_climbing and playback.climb?.ending == :summit and @next < cliffs.size

  if @is_climbing {
    <button on.click={playback.finish()}><Icon name={icons.fast_forward}/>"Skip to the end"</button>
  } else if playback.miss is not none {
    <button on.click={playback.replay()}><Icon name={icons.rotate_ccw}/>"Replay"</button>
  }
  <button
    class="go"
    class.primary={not @is_climbing and not @can_move_on}
    disabled={not playback.can_start}
    on.click={begin_climb()}
  >
    <Icon name={icons.mountain}/>
    if playback.phase == :waiting { "Climb" } else { "Climb again" }
  </button>
  if @can_move_on {
    <button class="primary" on.click={go_to_cliff(@next)}>
      "Next cliff"<Icon name={icons.arrow_right}/>
    </button>
  }
}
