// A place on the lattice that hasn't been rounded to a node. It's in the lattice's units.
pub data Spot { u: F64, v: F64 }

pub fn Spot.new(u: F64, v: F64) -> Spot { Spot { u, v } }
