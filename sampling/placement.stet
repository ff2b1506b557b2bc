import random
import ./problem { Problem }

// The three random numbers that say where a pattern goes. Each is at least 0 and less than 1. Keep
// them, and you can lay the same pattern again.
pub type Placement {
  // The shift along the rows, as a fraction of the spacing. It makes no difference to lines.
  pub readonly along: F64,
  // The shift across the rows, as a fraction of the spacing.
  pub readonly across: F64,
  // The counterclockwise rotation, as a fraction of the least that leaves the pattern as it was.
  // That's 180 degrees for lines, and 90 for points and frames.
  pub readonly turn: F64,
}

pub fn Placement.new(along: F64, across: F64, turn: F64) -> Placement fails Problem {
  for number in [along, across, turn] {
    if not (0.0 <= number < 1.0) { fail :bad_random_number(number) }
  }

  Placement { along, across, turn }
}

// Takes the next three numbers from a generator.
pub fn Placement.draw(edit rng: random.Rng) -> Placement {
  Placement { along: rng.float(), across: rng.float(), turn: rng.float() }
}

// The random numbers that a pattern depends on, in steps of 2^-53. Patterns with equal draws aren't
// independent, even if their spacings differ.
internal data Draw { along: Int, across: Int, turn: Int }

internal fn Placement.for_grid(self) -> Draw {
  Draw { along: to_steps(@along), across: to_steps(@across), turn: to_steps(@turn) }
}

// Sliding lines along themselves doesn't make a new placement.
internal fn Placement.for_lines(self) -> Draw { Draw { ..@for_grid(), along: 0 } }

internal fn to_steps(fraction: F64) -> Int {
  fraction.ldexp(53).to_int() else panic("a random number is less than 1")
}
