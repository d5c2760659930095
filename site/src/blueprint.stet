// What's printed on the drawing board: its grid, the ibex's body, and the ledges to aim for.
import ./cliffs { Cliff }
import ./geometry { board_bottom, board_left, board_right, board_top, cm, in_cm }
import ./ledges { shelves_of }
import ./leg { longest_crank, plate_half_height, plate_half_width }

// The sheet runs past the board's edges, to fill a frame of any shape.
const overhang = 200

pub view Blueprint(cliff: Cliff) {
  <defs>
    <pattern id="grid" width="10" height="10" patternUnits="userSpaceOnUse">
      <path class="fine-grid" d="M 5 0 V 10 M 0 5 H 10"/>
      <rect class="grid" width="10" height="10"/>
    </pattern>
  </defs>
  <rect
    class="sheet"
    fill="url(#grid)"
    x={board_left}
    y={-board_top}
    width={board_right - board_left}
    height={board_top - board_bottom}
  />
  <Lane cliff={cliff}/>
  <rect
    class="plate"
    x={-plate_half_width}
    y={-plate_half_height}
    width={2 * plate_half_width}
    height={2 * plate_half_height}
    rx="2"
  />
  <circle class="crank-limit" r={longest_crank}/>
  <text y={plate_half_height + 4}>"BODY"</text>
  for x in 0..board_right by 20 {
    <text x={x} y={4 - board_bottom}>"{x} cm"</text>
  }
}

// The body only moves up and down, so the ledges pass the leg in one lane. A few show in
// it, at their true size and spacing.
view Lane(cliff: Cliff) {
  live ledges = shelves_of(cliff.ledges).list()
  live left = in_cm(cliff.lane().0)
  live right = in_cm(cliff.lane().1)

  <rect class="lane" x={@left} y={-overhang} width={@right - @left} height={2 * overhang}/>
  <text class="lane-name" x={(@left + @right) / 2.0} y={-board_top - 2}>"LEDGES PASS HERE"</text>
  for index, ledge in @ledges key index {
    <rect
      class="sample"
      class.icy={ledge.has_icicles}
      x={in_cm(ledge.left)}
      y={in_cm(135 * cm - ledge.y)}
      width={in_cm(ledge.right - ledge.left)}
      height="1.2"
    />
  }
}
