// The drawing board. The leg holds still as it's drawn, while a faint copy shows how it moves.
import ./blueprint { Blueprint }
import ./editor
import ./geometry { Hole, board_bottom, board_left, board_right, board_top, nearest_hole }
import ./handles { Handles }
import ./linkage { HoofLoop, Linkage }
import ./pose { drawn_pose }
import ./scout_map { ScoutedHoles }
import ./tools { Tool }
import ./workshop

const margin = 6
const view_left = board_left - margin
const view_top = -board_top - margin
pub const view_width = board_right - board_left + 2 * margin
pub const view_height = board_top - board_bottom + 2 * margin

// The drawing is as large as fits in its element, and is centered there.
fn hole_under(event: PointerEvent) -> Hole {
  scale = min(event.width / F64(view_width), event.height / F64(view_height))
  x = F64(view_left) + F64(view_width) / 2.0 + (event.x - event.width / 2.0) / scale
  y = F64(view_top) + F64(view_height) / 2.0 + (event.y - event.height / 2.0) / scale
  nearest_hole(x.round().to_int_clamped(), (-y).round().to_int_clamped())
}

// The pointer that's down on the board. Other fingers are ignored until it lifts.
type Contact =
  | lifted
  // This is a mouse, or a finger that has hold of a pin or a rod. The page stays still under it.
  | holding(pointer: Int)
  // Any other finger may be about to scroll the page, so the tool isn't used until it lifts.
  | tapping(pointer: Int, landed_at: Hole)

var contact = Contact.lifted

live pointer_down: Int? = match @contact {
  :lifted => none
  :holding(pointer) | :tapping(pointer, _) => pointer
}

fn is_another_pointer(event: PointerEvent) -> Bool { @pointer_down is some(id) and id != event.id }

type Trigger = press | click

// The Scout waits for the whole click, since its map moves the board from under the pointer.
table trigger_for(tool: Tool) -> Trigger {
  :scout => :click
  else   => :press
}

fn use_tool(trigger: Trigger, event: PointerEvent, hole: Hole) {
  if trigger == trigger_for(editor.tool) { editor.press(hole, is_finger: event.touch) }
}

fn land(event: PointerEvent) {
  if event.button != 0 or is_another_pointer(event) { return }
  hole = hole_under(event)
  if (event.touch or event.pen) and not editor.would_hold(hole, is_finger: event.touch) {
    @contact = :tapping(event.id, hole)
  } else {
    @contact = :holding(event.id)
    use_tool(:press, event, hole)
  }
}

fn lift(event: PointerEvent) {
  if @pointer_down != event.id { return }
  if @contact is :tapping(_, hole) { use_tool(:press, event, hole) }
  @contact = :lifted
  editor.release(hole_under(event))
}

fn interrupt() {
  @contact = :lifted
  editor.cancel()
}

pub view Board(degrees: Size) {
  // allow(a11y): The keys that do a click's work are on each pin's handle.
  <svg
    id="board"
    viewBox="{view_left} {view_top} {view_width} {view_height}"
    role="group"
    aria-label="Drawing board"
    on.pointerdown={land(event)}
    on.pointermove={if not is_another_pointer(event) { editor.point_at(hole_under(event)) }}
    on.pointerup={lift(event)}
    on.click={use_tool(:click, event, hole_under(event))}
    on.pointercancel={interrupt()}
    on.touchmove={if @contact is :holding(_) { event.prevent_default() }}
    on.pointerleave={editor.point_away()}
  >
    <Blueprint cliff={workshop.cliff}/>
    <MovingCopy degrees={degrees}/>
    <HoofLoop points={workshop.hoof_loop}/>
    <DrawnLeg/>
    <ScoutedHoles/>
    <Handles/>
  </svg>
}

view DrawnLeg() {
  live jamming = workshop.turn.jamming_rods_in(workshop.leg)

  <g class="drawn">
    <Linkage leg={workshop.leg} pose={drawn_pose(workshop.leg)} strained={@jamming}/>
  </g>
}

view MovingCopy(degrees: Size) {
  live strained = workshop.turn.strained_after(degrees)

  <g class="moving" class.stuck={not @strained.is_empty()}>
    <Linkage leg={workshop.turn.leg} pose={workshop.turn.pose_after(degrees)} strained={@strained}/>
  </g>
}
