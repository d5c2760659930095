// Puts the end of a climb into words.
import ./climb { Climb }
import ./playback { seconds }

pub fn headline(climb: Climb) -> Text {
  match climb.ending {
    :summit => "Summit in {seconds(climb.last_tick())}!"
    :fell => "It lost its footing"
    :stalled => "It got no higher, and ran down"
    :jammed(angle) => "It jammed at {angle}°"
    :struck(_, _) => "It hit the icicles"
  }
}
