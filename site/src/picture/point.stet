// A position or a step in the plane, with y pointing down.
pub data Point { x: F64 = 0.0, y: F64 = 0.0 }
pub Point is vector

pub fn Point.length(self) -> F64 { (@x * @x + @y * @y).sqrt() }

// The point that's this fraction of the way to another.
pub fn Point.toward(self, other: Point, fraction: F64) -> Point { self + (other - self) * fraction }
