// What the Scout has been sent to look at, and what it has found for the design on the board.
import page
import worker
import widgets/toasts
import ./editor
import ./leg { axle }
import ./playback
import ./session
import ./survey { Subject, Survey }
import ./tools { Tool }
import ./trial { Change, Trial, changed }
import ./workshop

// The map closes if any of these changes.
data Setting { cliff_index: Int, tool: Tool, pin_count: Int, can_start: Bool }

live setting = Setting {
  cliff_index: session.cliff_index,
  tool: editor.tool,
  pin_count: workshop.leg.pins.size,
  can_start: playback.can_start,
}

var errand: (Subject, Setting)? = none
pub live subject = if @errand is some((asked, then)) and then == @setting { asked } else { none }

live blank = @subject.map(asked => Survey(workshop.design, workshop.cliff, asked))
var found: Survey? = none

// Marks go as soon as the design changes, without waiting for the task below to start again.
pub live survey = if @found is some(so_far) and @blank is some(fresh) and so_far.is_for(fresh) {
  @found
} else {
  @blank
}

tested claim if @survey is some(shown) {
  shown.design == workshop.design and shown.cliff == workshop.cliff
}

// These are positions on the map. Whichever of the pointer and the focus moved last is followed.
pub var focused: Int? = none
var hovered: Int? = none

pub live examined: Change? = if (@hovered else @focused) is some(position) {
  @survey?.changes.get(position)
} else {
  none
}

pub fn note_focus(position: Int?) {
  @focused = position
  @hovered = none
}

pub fn note_hover(position: Int?) { @hovered = position }

pub fn focus_on(position: Int) { Window.focus("mark-{position}") }

pub fn open(asked: Subject) {
  if asked == :pin(axle) {
    return refuse("The axle doesn’t move, so it can’t be scouted.")
  }

  if not playback.can_start {
    return refuse("To be scouted, the leg needs a hoof and no loose pins.")
  }

  @errand = (asked, @setting)
  note_focus(none)

  // Scrolling comes first, or the focus would center the map and push the board out of sight.
  Window.scroll_into_view("scout")
  focus_on_present()
}

fn focus_on_present() {
  if @survey is some(shown) { focus_on(shown.present_position()) }
}

fn refuse(reason: Str) { toasts.show(reason, kind: :warning) }

// The keyboard goes back to where the map was opened from.
pub fn close() {
  if @subject is some(asked) and page.exists("#scout :focus") {
    match asked {
      :pin(pin) => Window.focus_match("#board .handle", pin)
      :delay(limb) => Window.focus("scout-{limb.name}")
    }
  }

  @errand = none
}

pub fn choose(change: Change) {
  chosen = changed(workshop.design, change) catch _ { return }
  if chosen == workshop.design { return }
  editor.adopt(chosen)
  focus_on_present()
}

// Otherwise the map would come back with the setting that it was opened in.
task stay_closed {
  run while @errand is not none and @subject is none

  @errand = none
}

task fill_in {
  restart on @blank

  @found = @blank
  Survey { design, cliff, .. } = @blank else return
  while @found?.next_change() is some(change) {
    // If the worker can't be loaded, the page does the work, with a pause before each mark.
    trial = await worker.run(() => Trial(design, cliff, change)) else {
      await sleep(1ms)
      Trial(design, cliff, change)
    }

    if edit @found is some(so_far) { so_far.add(trial) }
  }
}
