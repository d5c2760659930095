// The tool in the player's hand, and what they're in the middle of doing with it.
import widgets/toasts
import ./design { Design }
import ./gait { Gait }
import ./geometry { Hole, nearest_hole }
import ./leg { Leg, Pin, Refusal, axle }
import ./patterns { Pattern }
import ./scout
import ./session
import ./tools { Tool, erase_at, finger_grasp, grasp, lay_rod, pin_near, within_limits }
import ./workshop

// A pin that's dragged keeps its offset from the pointer, so that picking it up doesn't move it.
pub type Gesture = idle | dragging(pin: Int, offset: (Int, Int)) | laying_rod(from: Int)

pub var tool = Tool.move
pub var gesture = Gesture.idle
pub var pointer: Hole? = none

pub fn choose(chosen: Tool) {
  cancel()
  @tool = chosen
  @pointer = none
}

// A gesture holds a pin by its position in the leg, so this comes before any other change to that.
pub fn cancel() {
  workshop.discard_draft()
  @gesture = :idle
}

// What a press comes to, with the tool in hand and the pin that it's on.
type Deed =
  | nothing
  | refuse(reason: Text)
  | pick_up(pin: Int)
  | begin_rod(from: Int)
  | finish_rod(from: Int)
  | add_anchor
  | mark_hoof(pin: Int)
  | erase
  | scout(pin: Int)

fn deed_at(hole: Hole, is_finger: Bool) -> Deed {
  // Only these get a finger's wide grasp, since other tools have work to do close beside a pin.
  within = if is_finger and @tool is :move | :scout { finger_grasp } else { grasp }
  match (@tool, @gesture, pin_near(workshop.leg, hole, within: within)) {
    (:move, _, some(pin)) if pin == axle => :refuse(explanation(:axle_is_fixed))
    (:move, _, some(pin)) => :pick_up(pin)
    (:rod, :laying_rod(from), _) => :finish_rod(from)
    (:rod, _, some(pin)) => :begin_rod(pin)
    (:rod, _, none) => :refuse("A rod has to start at a pin.")
    (:anchor, _, _) => :add_anchor
    (:hoof, _, some(pin)) => :mark_hoof(pin)
    (:erase, _, _) => :erase
    (:scout, _, some(pin)) => :scout(pin)
    (:move | :hoof | :scout, _, none) => :nothing
  }
}

// Whether a press here would drag a pin or lay a rod.
pub fn would_hold(hole: Hole, is_finger: Bool) -> Bool {
  deed_at(hole, is_finger) is :pick_up(_) | :begin_rod(_) | :finish_rod(_)
}

pub fn press(hole: Hole, is_finger: Bool = false) {
  @pointer = hole
  match deed_at(hole, is_finger) {
    :nothing => {}
    :refuse(reason) => refuse(reason)
    :pick_up(pin) => pick_up(pin, hole)
    :begin_rod(from) => @gesture = :laying_rod(from)
    :finish_rod(from) => finish_rod(from, hole)
    :add_anchor => alter(leg => { _ = leg.add_pin(Pin { at: hole, is_anchor: true }) })
    :mark_hoof(pin) => alter(leg => leg.mark_hoof(pin))
    :erase => alter(leg => erase_at(edit leg, hole))
    :scout(pin) => scout.open(:pin(pin))
  }
}

pub fn point_at(hole: Hole) {
  if @pointer == hole { return }
  @pointer = hole
  :dragging(pin, (dx, dy)) = @gesture else return
  var leg = copy workshop.leg

  // While the pointer is over another pin, this one waits in the last free hole.
  leg.move_pin(pin, within_limits(leg, pin, nearest_hole(hole.x + dx, hole.y + dy))) catch _ {
    return
  }

  workshop.draft_leg(leg)
}

pub fn point_away() { @pointer = none }

// A rod that's let go on its own pin stays in hand, so two clicks do as well as a drag.
pub fn release(hole: Hole) {
  match @gesture {
    :idle => {}
    :dragging(_, _) => {
      workshop.commit()
      @gesture = :idle
    }
    :laying_rod(from) => if pin_near(workshop.leg, hole) != from { finish_rod(from, hole) }
  }
}

// An arrow key moves the pin that has the focus. With any other tool, it moves the pointer.
pub fn nudge(pin: Int, dx: Int, dy: Int) {
  at = workshop.leg.pins[pin].at
  if @tool == :move {
    alter(leg => leg.move_pin(pin, within_limits(leg, pin, nearest_hole(at.x + dx, at.y + dy))))
  } else {
    from = @pointer else at
    point_at(nearest_hole(from.x + dx, from.y + dy))
  }
}

fn pick_up(pin: Int, hole: Hole) {
  at = workshop.leg.pins[pin].at
  @gesture = :dragging(pin, (at.x - hole.x, at.y - hole.y))
}

fn finish_rod(from: Int, hole: Hole) { alter(leg => lay_rod(edit leg, from, hole)) }

pub fn reverse_crank() { alter(leg => leg.reverse_crank()) }

pub fn start_from(pattern: Pattern) { alter(leg => leg = pattern.leg()) }

pub fn choose_gait(gait: Gait) {
  cancel()
  workshop.draft_gait(gait)
  workshop.commit()
}

pub fn adopt(design: Design) {
  cancel()
  workshop.draft_leg(design.leg)
  workshop.draft_gait(design.gait)
  workshop.commit()
}

pub fn undo() {
  cancel()
  session.step_back()
}

pub fn redo() {
  cancel()
  session.step_forward()
}

fn alter(change: fn(edit Leg) fails Refusal) {
  cancel()
  var leg = copy workshop.leg
  change(edit leg) catch refusal { return refuse(explanation(refusal)) }
  workshop.draft_leg(leg)
  workshop.commit()
}

fn refuse(reason: Str) { toasts.show(reason, kind: :warning) }

table explanation(refusal: Refusal) -> Str {
  :hole_taken     => "There’s a pin there already."
  :off_the_plate  => "An anchor has to be on the body."
  :crank_too_long => "The crank can’t be any longer."
  :part_of_crank  => "The crank has to stay."
  :axle_is_fixed  => "The axle doesn’t move."
  :out_of_pins    => "A leg can have only twelve pins."
  :already_joined => "Those pins are joined already."
  :hoof_must_move => "That pin is fixed to the body, so it can’t be the hoof."
}
