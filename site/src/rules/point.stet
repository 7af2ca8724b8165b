// A place in the scene, which is 1000 units wide and 720 high, with y pointing down.
pub data Point { x: F64 = 0.0, y: F64 = 0.0 }
pub Point is vector

pub fn point(x: F64, y: F64) -> Point { Point { x, y } }

pub fn Point.distance_to(self, other: Point) -> F64 { (other.x - @x).hypot(other.y - @y) }

// The point that's `share` of the way from here to `other`.
pub fn Point.toward(self, other: Point, share: F64) -> Point { self + (other - self) * share }
