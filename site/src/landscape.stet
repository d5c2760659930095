// The cliff and the country round it. Only the ledges matter to the rules.
import ./cliffs { Cliff }
import ./footing { Ledge }
import ./geometry { Point, in_cm }
import ./ledges { top_shelf_number }
import ./plot { moved_to }

// A number from 0 to 1 that looks random, and is the same each time, so that the rock holds still.
fn noise(seed: Int) -> F64 { ((F64(seed) * 12.9898).sin() * 43758.5453).floor_mod(1.0) }

fn ridge(seed: Int, height: F64, stride: Int) -> Text {
  peaks = List.filled_by(60, index => {
    rise = height * (0.45 * noise(seed + index) + (if index % 2 == 0 { 0.55 } else { 0.2 }))
    "{(F64((index - 30) * stride) + 20.0 * noise(seed - index)).round()} {-rise.round()}"
  })

  "M -2000 900 L {peaks.join(" L ")} L 2000 900 Z"
}

// Things that are far off follow the camera most of the way up, and so seem to move slowly.
pub view Distance(altitude: F64) {
  <g transform="translate(0 {-altitude * 0.92})">
    <circle class="halo" cx="-38" cy="-92" r="27"/>
    <circle class="sun" cx="-38" cy="-92" r="15"/>
  </g>
  <path class="far-ridge" transform="translate(0 {95.0 - altitude * 0.8})" d={ridge(7, 150.0, 42)}/>
  <g transform="translate(0 {-altitude * 0.4})">
    for index in 0..5 {
      <path
        class="cloud"
        transform="translate({-150.0 + 130.0 * noise(index + 3)} {-120 - 85 * index})"
        d="M 0 0 a 8 8 0 0 1 9 -10 a 13 13 0 0 1 24 -4 a 10 10 0 0 1 16 6 a 4 4 0 0 1 2 8 Z"
      />
    }
  </g>
  <path
    class="near-ridge"
    transform="translate(0 {65.0 - altitude * 0.6})"
    d={ridge(90, 80.0, 55)}
  />
}

// The rock's left edge, from the summit's corner down to the ground. It clears every ledge.
fn edge(cliff: Cliff) -> Text {
  (top, lane) = (cliff.summit(), in_cm(cliff.lane().0))
  corners = List.filled_by(top.y / 22_000 + 2, index => {
    "{(lane - 4.0 - 9.0 * noise(index + top.y)).round()} {F64(22 * index + 16) - in_cm(top.y)}"
  })

  "M {in_cm(top.left)} {-in_cm(top.y)} L {corners.join(" L ")}"
}

// The face is a jittered grid of triangles, and this is the share of them that has one shade.
fn facets(shade: Int) -> Text {
  var outline = ""
  for row in 0..16 {
    for column in 0..12 {
      for half in 0..2 {
        if (noise(row * 97 + column * 13 + half * 7) * 4.0).to_int_clamped() != shade { continue }
        apex = corner(row + half, column + half)
        outline.add("M {apex} L {corner(row + 1, column)} L {corner(row, column + 1)} Z ")
      }
    }
  }

  outline
}

fn corner(row: Int, column: Int) -> Text {
  x = F64(column * 42 - 30) + 28.0 * noise(row * 31 + column)
  y = F64(-row * 44) + 30.0 * noise(row + column * 57)
  "{x.round()} {y.round()}"
}

pub view Rock(cliff: Cliff) {
  live face = "{edge(cliff)} H 2000 V {-in_cm(cliff.summit().y)} Z"

  <clipPath id="rock-face"><path d={@face}/></clipPath>
  <path class="rock" d={@face}/>
  <g clip-path="url(#rock-face)">
    for shade in 0..3 { <path class="facet-{shade}" d={facets(shade)}/> }
    <path class="rim" d={edge(cliff)}/>
  </g>
  for number in 1..=top_shelf_number(cliff.ledges) {
    <Shelf ledge={cliff.ledges[number]} number={number}/>
  }
  <g transform={moved_to(Point { x: cliff.summit().left, y: cliff.summit().y })}>
    <path
      class="turf"
      d="M 0 0 H 2000 V 6 H 150 l -14 3 l -20 -4 l -22 5 l -18 -5 l -25 3 l -17 -3 l -16 4 L -1 4 Z"
    />
    <path class="pole" d="M 9 0 V -34"/>
    <path class="flag" d="M 9.6 -34 L -12 -28 L 9.6 -21 Z"/>
  </g>
}

view Shelf(ledge: Ledge, number: Int) {
  live width = in_cm(ledge.right - ledge.left)

  <g class="shelf" transform={moved_to(Point { x: ledge.left, y: ledge.y })}>
    <path
      class="underside"
      d="M 0 1 H {@width} l -1 3 L {@width * 0.65} {4.0 + @width * 0.18} L 1.5 3.5 Z"
    />
    if ledge.has_icicles {
      <path
        class="icicles"
        transform="scale({@width / 10.0} 1)"
        d="M 0 1 l 1.2 7 l 1.4 -6 l 1.3 9 l 1.3 -9 l 1.2 5 l 1.2 -5 l 1.2 8 L 10 1 Z"
      />
    }
    <rect class="tread" class.icy={ledge.has_icicles} width={@width} height="1.7" rx="0.4"/>
    <text x={@width + 3.0} y="3">{number}</text>
  </g>
}

pub view Meadow() {
  <rect class="soil" x="-2000" width="4000" height="900"/>
  <rect class="turf" x="-2000" width="4000" height="7"/>
  for index in 0..24 {
    <path
      class="tuft"
      d="M {F64(index * 23 - 240) + 15.0 * noise(index)} 1 l -2 -5 m 2 5 v -7 m 0 7 l 3 -5"
    />
  }
}
