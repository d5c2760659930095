// Draws Gerald, with his boots at the origin.
import ./geometry { in_cm }
import ./playback
import ./rival { struggle }
import ./workshop

const grumbles: List<Text> = [
  "Hnnngh!", "Whoa, whoa!", "My knees!", "Not again!", "Mother!", "Nearly…",
]

live now = struggle(workshop.cliff, playback.tick)

fn remark() -> Text {
  ending = playback.climb?.ending else return "Race you, goat."
  if @now.is_on_top { return "Ha! First!" }
  if playback.finale == 0.0 { return grumbles[@now.lurch % grumbles.size] }
  match ending {
    :summit => "Show-off."
    :jammed(_) => "Needs oil?"
    else => "Been there."
  }
}

pub view Climber() {
  <g id="climber" transform="translate(120 {-@now.height})">
    <path
      class="rope"
      d="M 1 -36 L 3 {@now.height - in_cm(workshop.cliff.summit().y)} M 1 -36 Q 12 0 6 {@now.height}"
    />
    <Figure/>
    if playback.miss is none { <Bubble words={remark()}/> }
  </g>
}

view Figure() {
  // His arms and legs flail faster while he slips.
  live swing = 7.0 * (F64(playback.tick) * (if @now.is_slipping { 0.2 } else { 0.045 })).sin()

  <g transform="rotate({@swing * 0.6} 0 -70)">
    <path
      class="trousers"
      d="M -3 -33 L -13 {-22.0 - @swing} L -10 {-4.0 - @swing} M 3 -33 L 12 {@swing - 21.0} L 9 {@swing - 4.0}"
    />
    <path class="boots" d="M -10 {-2.5 - @swing} h -5 M 9 {@swing - 2.5} h 5"/>
    <path
      class="sleeves"
      d="M -6 -54 L -17 {@swing - 63.0} L -15 {@swing - 80.0} M 6 -54 L 17 {-63.0 - @swing} L 14 {-80.0 - @swing}"
    />
    <circle class="skin" cx="-15" cy={@swing - 82.0} r="2.8"/>
    <circle class="skin" cx="14" cy={-82.0 - @swing} r="2.8"/>
    <rect class="jacket" x="-9" y="-59" width="18" height="28" rx="7"/>
    <rect class="pack" x="-3" y="-56" width="14" height="18" rx="4"/>
    <circle class="skin" cx="-1" cy="-66" r="7.5"/>
    <circle class="nose" cx="-8.5" cy="-65" r="2"/>
    <path class="helmet" d="M -10 -68.5 A 9 9 0 0 1 8 -66.5 Z"/>
    <path class="features" d="M -4.8 -66.3 v 0.1 M -7.5 -62.2 q 2.5 -1 4.5 0.8"/>
    if @now.is_slipping {
      <path class="sweat" d="M 10 -72 l 3 -3 M 12 -67 l 4 -1 M -12 -72 l -2 -3"/>
    }
  </g>
}

view Bubble(words: Str) {
  live width = 10.0 + 3.7 * F64(words.char_count())

  <g class="bubble" transform="translate(0 -103)">
    <rect x={-@width / 2.0} y="-7" width={@width} height="14" rx="7"/>
    <path d="M -7 6 L -4 13 L 0 6 Z"/>
    <text y="2.5">{words}</text>
  </g>
}
