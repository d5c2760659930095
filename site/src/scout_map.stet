// The Scout's map, with a button for each change that it tries.
import icons { Icon }
import ./cliffs { Cliff }
import ./handles { name_of }
import ./ledges { top_shelf_number }
import ./plot { path_through }
import ./scout
import ./scout_words { conclusion, describe }
import ./survey { Survey, holes_across, reach }
import ./trial { Change, Mark, Outcome }

pub view ScoutMap() {
  if scout.survey is some(survey) {
    <section id="scout" class="panel" aria-label="Scout’s map">
      <header>
        <h2>{title(survey.present)}</h2>
        <button class="ghost icon" aria-label="Close the map" on.click={scout.close()}>
          <Icon name={icons.x}/>
        </button>
      </header>
      <p id="reading">{describe(survey, scout.examined else survey.present)}</p>
      <Marks survey={survey}/>
      <p id="conclusion" role="status">{conclusion(survey)}</p>
      <Legend cliff={survey.cliff}/>
      <p class="muted hint">
        "Click a mark to choose it. A finger taps once to look, and again to choose."
      </p>
    </section>
  }
}

// This is drawn on the board: the map's edges, and the loop of the hole that's being looked at.
pub view ScoutedHoles() {
  if scout.survey is some(survey) and survey.present is :move(_, x, y) {
    <rect
      class="bounds"
      x={F64(x - reach) - 0.5}
      y={F64(-y - reach) - 0.5}
      width={holes_across}
      height={holes_across}
    />
    if scout.examined is some(change)
        and survey.marks.get(change) is some(:tried(_, _, hoof_loop)) {
      <path id="scouted-loop" d={path_through(hoof_loop)}/>
    }
  }
}

fn title(present: Change) -> Text {
  match present {
    :move(pin, x, y) => "{name_of(pin)} at ({x}, {y})"
    :delay(limb, degrees) => "{limb.label}, {degrees}° late"
  }
}

fn columns(survey: Survey) -> Int {
  if survey.present is :delay(_, _) { 9 } else { holes_across }
}

// Holes stop at the map's edges, while delays run on from one row to the next.
fn steer(event: KeyEvent, survey: Survey, from: Int) {
  (across, runs_on) = (columns(survey), survey.present is :delay(_, _))
  to = match event.key {
    "ArrowLeft" => if runs_on or from % across > 0 { from - 1 } else { from }
    "ArrowRight" => if runs_on or from % across < across - 1 { from + 1 } else { from }
    "ArrowUp" => from - across
    "ArrowDown" => from + across
    else => return
  }

  event.prevent_default()
  if 0 <= to < survey.changes.size { scout.focus_on(to) }
}

// A finger can't point, so its first tap on a mark only looks.
type Press = mouse | first_tap | second_tap

var press = Press.mouse

fn note_press(event: PointerEvent, position: Int) {
  @press = if not event.touch {
    :mouse
  } else if scout.focused == position {
    :second_tap
  } else {
    :first_tap
  }
}

// Choosing a hole shifts the map, so the rest of a double click would choose another.
fn click(event: PointerEvent, position: Int, change: Change) {
  match replace(edit @press, :mouse) {
    :first_tap => scout.focus_on(position)
    :second_tap => scout.choose(change)
    :mouse => if event.click_count <= 1 { scout.choose(change) }
  }
}

view Marks(survey: Survey) {
  live best = survey.best()

  // The map is one stop for the Tab key. A mark that's removed never says that it lost the focus.
  live tab_stop = if scout.focused is some(position) and position < survey.changes.size {
    position
  } else {
    survey.present_position()
  }

  <div
    id="marks"
    role="group"
    aria-label="Marks"
    style.--columns="{columns(survey)}"
    on.pointerleave={scout.note_hover(none)}
  >
    for index, change in survey.changes key index {
      mark: read Mark? = survey.marks.get(change)
      label = describe(survey, change)
      <button
        id="mark-{index}"
        class="plain mark {kind_of(mark)}"
        class.present={change == survey.present}
        class.best={change == @best}
        class.examined={change == scout.examined}
        style.--height="{height_of(mark, survey.cliff)}"
        tabindex={if index == @tab_stop { 0 } else { -1 }}
        aria-disabled={mark is some(:barred(_))}
        aria-current={change == survey.present}
        aria-label={if change == @best { "{label}, the best" } else { label }}
        on.focus={scout.note_focus(index)}
        on.blur={scout.note_focus(none)}
        on.pointermove={if not event.touch { scout.note_hover(index) }}
        on.pointerdown={note_press(event, index)}
        on.pointercancel={@press = :mouse}
        on.click={click(event, index, change)}
        on.keydown={steer(event, survey, index)}
      >
        if change is :delay(_, degrees) { <small>"{degrees}°"</small> }
        if mark is some(:tried(outcome, _, _)) { <Sign outcome={outcome}/> }
      </button>
    }
  </div>
}

table kind_of(mark: read Mark?) -> Literal {
  none                              => "untried"
  some(:barred(_))                  => "barred"
  some(:tried(:summit(_, _), _, _)) => "summit"
  some(:tried(:jam(_), _, _))       => "jam"
  some(:tried(:ledge(0, _), _, _))  => "ground"
  some(:tried(:ledge(_, _), _, _))  => "ledge"
}

// A ledge's shade goes by this, which is 0 for the first ledge and 100 for the last below the
// summit.
fn height_of(mark: read Mark?, cliff: Cliff) -> Int {
  some(:tried(:ledge(highest, _), _, _)) = mark else return 0
  if highest <= 1 { 0 } else { (highest - 1) * 100 / (top_shelf_number(cliff.ledges) - 1) }
}

view Sign(outcome: Outcome) {
  match outcome {
    :summit(medals, _) => <span><Icon name={icons.star}/>{medals}</span>
    :jam(_) => <span><Icon name={icons.x}/></span>
    :ledge(highest, hit_icicles) => <span class.icy={hit_icicles}>
      {highest}
      if hit_icicles { <Icon name={icons.snowflake}/> }
    </span>
  }
}

view Legend(cliff: Cliff) {
  <ul class="legend">
    <li><i class="mark summit"><span><Icon name={icons.star}/>"2"</span></i>"summit, medals"</li>
    <li>
      <i class="mark ledge">"1"</i>"to"
      <i class="mark ledge" style.--height="100">{top_shelf_number(cliff.ledges)}</i>"ledge"
    </li>
    <li><i class="mark ground">"0"</i>"ground"</li>
    <li>
      <i class="mark ledge"><span class="icy"><Icon name={icons.snowflake}/></span></i>"icicles"
    </li>
    <li><i class="mark jam"><span><Icon name={icons.x}/></span></i>"jam"</li>
    <li><i class="mark barred"></i>"barred"</li>
    <li><i class="mark present"></i>"present"</li>
    <li><i class="mark best"></i>"best"</li>
  </ul>
}
