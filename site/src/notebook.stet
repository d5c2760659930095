// What a player has made.
import ./gait { Gait, Preset }
import ./leg { Leg }
import ./patterns { Pattern }

pub data Design { leg: Leg, gait: Gait }

pub fn Design.new() -> Design {
  Design { leg: Pattern.apprentice.leg(), gait: Preset.walk.gait }
}
