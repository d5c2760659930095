// The design that's on the board, and all that follows from it.
import ./assembly { Assembly, driven_part }
import ./cliffs { cliffs }
import ./notebook { Design }
import ./turn { Turn }

pub var design = Design()

pub live cliff = cliffs[0]
pub live leg = @design.leg
pub live loose_pins = Assembly(@leg).loose_pins

// A half-built leg still turns, as far as it's built.
pub live turn = Turn(driven_part(@leg))
pub live hoof_loop = @turn.hoof_loop()
