// The drawing board. The leg holds still as it's drawn, while a faint copy shows how it moves.
import ./blueprint { Blueprint }
import ./editor
import ./geometry { Hole, board_bottom, board_left, board_right, board_top, nearest_hole }
import ./handles { Handles }
import ./linkage { HoofLoop, Linkage }
import ./pose { drawn_pose }
import ./scout_map { ScoutedHoles }
import ./workshop

const margin = 6
const view_left = board_left - margin
const view_top = -board_top - margin
const view_width = board_right - board_left + 2 * margin
const view_height = board_top - board_bottom + 2 * margin

// The drawing is as large as fits in its element, and is centered there.
fn hole_under(event: PointerEvent) -> Hole {
  scale = min(event.width / F64(view_width), event.height / F64(view_height))
  x = F64(view_left) + F64(view_width) / 2.0 + (event.x - event.width / 2.0) / scale
  y = F64(view_top) + F64(view_height) / 2.0 + (event.y - event.height / 2.0) / scale
  nearest_hole(x.round().to_int_clamped(), (-y).round().to_int_clamped())
}

// The pointer that's pressed on the board. Other fingers are ignored until it lifts.
var pressing: Int? = none

// Where a finger has landed without taking hold of anything. It may be about to scroll the page, so
// the tool isn't used until it lifts.
var tapping: Hole? = none

fn press(event: PointerEvent) {
  if event.button != 0 or is_another_pointer(event) { return }
  @pressing = event.id
  hole = hole_under(event)
  may_scroll = (event.touch or event.pen) and not editor.would_hold(hole, is_finger: event.touch)
  @tapping = if may_scroll { hole } else { none }
  if not may_scroll { use_tool(event, hole) }
}

fn use_tool(event: PointerEvent, hole: Hole) {
  if editor.tool != :scout { editor.press(hole, is_finger: event.touch) }
}

// The Scout waits for the whole click, since its map moves the board from under the pointer.
fn click(event: PointerEvent) {
  if editor.tool == :scout { editor.press(hole_under(event), is_finger: event.touch) }
}

fn is_another_pointer(event: PointerEvent) -> Bool { @pressing is some(id) and id != event.id }

fn lift(event: PointerEvent) {
  if @pressing != event.id { return }
  @pressing = none
  if @tapping.take() is some(hole) { use_tool(event, hole) }
  editor.release(hole_under(event))
}

fn interrupt() {
  @pressing = none
  @tapping = none
  editor.cancel()
}

pub view Board(degrees: Size) {
  // allow(a11y): The keys that do a click's work are on each pin's handle.
  <svg
    id="board"
    viewBox="{view_left} {view_top} {view_width} {view_height}"
    role="group"
    aria-label="Drawing board"
    on.pointerdown={press(event)}
    on.pointermove={if not is_another_pointer(event) { editor.point_at(hole_under(event)) }}
    on.pointerup={lift(event)}
    on.click={click(event)}
    on.pointercancel={interrupt()}
    on.touchmove={if @pressing is not none and @tapping is none { event.prevent_default() }}
    on.pointerleave={editor.point_away()}
  >
    <Blueprint cliff={workshop.cliff}/>
    <MovingCopy degrees={degrees}/>
    <HoofLoop points={workshop.hoof_loop}/>
    <DrawnLeg/>
    <ScoutedHoles/>
    <Handles/>
  </svg>
}

view DrawnLeg() {
  live jamming = workshop.turn.jamming_rods_in(workshop.leg)

  <g class="drawn">
    <Linkage leg={workshop.leg} pose={drawn_pose(workshop.leg)} strained={@jamming}/>
  </g>
}

view MovingCopy(degrees: Size) {
  live strained = workshop.turn.strained_after(degrees)

  <g class="moving" class.stuck={not @strained.is_empty()}>
    <Linkage leg={workshop.turn.leg} pose={workshop.turn.pose_after(degrees)} strained={@strained}/>
  </g>
}
