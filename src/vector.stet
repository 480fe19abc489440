// Cells, points and directions, in whole numbers.

// x runs from left to right, y from the front to the back, and z up from the ground.
pub data Vector { x: Int, y: Int, z: Int }

pub fn Vector.plus(self, other: Vector) -> Vector {
  Vector { x: @x + other.x, y: @y + other.y, z: @z + other.z }
}

pub fn Vector.times(self, factor: Int) -> Vector {
  Vector { x: @x * factor, y: @y * factor, z: @z * factor }
}

pub fn Vector.minus(self, other: Vector) -> Vector {
  Vector { x: @x - other.x, y: @y - other.y, z: @z - other.z }
}

pub fn Vector.dot(self, other: Vector) -> Int { @x * other.x + @y * other.y + @z * other.z }

// Rounds down, so a point over the size of a cube is the cell that it's in.
pub fn Vector.over(self, divisor: Int) -> Vector {
  Vector { x: @x.floor_div(divisor), y: @y.floor_div(divisor), z: @z.floor_div(divisor) }
}
