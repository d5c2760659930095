// The drawing board. The leg holds still as it's drawn, while a faint copy shows how it moves.
import ./blueprint { Blueprint }
import ./geometry { board_bottom, board_left, board_right, board_top }
import ./linkage { HoofLoop, Linkage }
import ./turn { drawn_pose }
import ./workshop

const margin = 6
const view_left = board_left - margin
const view_top = -board_top - margin
const view_width = board_right - board_left + 2 * margin
const view_height = board_top - board_bottom + 2 * margin

pub view Board(degrees: Size) {
  <svg
    id="board"
    viewBox="{view_left} {view_top} {view_width} {view_height}"
    role="group"
    aria-label="Drawing board"
  >
    <Blueprint cliff={workshop.cliff}/>
    <MovingCopy degrees={degrees}/>
    <HoofLoop points={workshop.hoof_loop}/>
    <g class="drawn"><Linkage leg={workshop.leg} pose={drawn_pose(workshop.leg)}/></g>
  </svg>
}

view MovingCopy(degrees: Size) {
  live is_stuck = workshop.turn.jam_angle() is some(jam) and degrees >= jam

  <g class="moving" class.stuck={@is_stuck}>
    <Linkage
      leg={workshop.turn.leg}
      pose={workshop.turn.pose_after(degrees)}
      strained={if @is_stuck { workshop.turn.strained_rods } else { [] }}
    />
  </g>
}
