// The state of the raid that's being played.
import ./puzzles { puzzles }

pub var bag = puzzles[0].hang()
