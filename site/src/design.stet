// All that a player chooses: the leg, and the timing of its four copies.
import json { Json }
import ./gait { Gait, Preset }
import ./leg { Leg }
import ./patterns { Pattern }

pub data Design { leg: Leg, gait: Gait }
pub Design is Json

pub fn Design.new() -> Design {
  Design { leg: Pattern.apprentice.leg(), gait: Preset.walk.gait }
}
