// Where a layer is, how large it is, and how faint.

pub data Point { x: F64, y: F64 }

pub fn Point.distance_to(self, other: Point) -> F64 { (@x - other.x).hypot(@y - other.y) }

pub data Area { x: F64, y: F64, width: F64, height: F64 }

// The area that has these opposite corners.
pub fn Area.new(a: Point, b: Point) -> Area {
  Area { x: min(a.x, b.x), y: min(a.y, b.y), width: (a.x - b.x).abs(), height: (a.y - b.y).abs() }
}

pub fn Area.corner(self) -> Point { Point { x: @x, y: @y } }
pub fn Area.far_corner(self) -> Point { Point { x: @x + @width, y: @y + @height } }
pub fn Area.center(self) -> Point { Point { x: @x + @width / 2.0, y: @y + @height / 2.0 } }

pub fn Area.is_near(self, other: Area, tolerance: F64) -> Bool {
  gaps = [@x - other.x, @y - other.y, @width - other.width, @height - other.height]
  gaps.all(gap => gap.abs() <= tolerance)
}

pub fn Area.has(self, point: Point) -> Bool {
  @x <= point.x <= @x + @width and @y <= point.y <= @y + @height
}

pub fn Area.covers(self, other: Area) -> Bool { @has(other.corner()) and @has(other.far_corner()) }

// Edges that only touch don't overlap, even after rounding.
pub fn Area.overlaps(self, other: Area) -> Bool {
  min(@x + @width, other.x + other.width) - max(@x, other.x) > 1e-6
    and min(@y + @height, other.y + other.height) - max(@y, other.y) > 1e-6
}

// Under 1%, a scale or an opacity counts as nothing. The layer can hardly be seen, and a ratio to
// so small a number would be huge.
pub const least_percent = 1.0
pub const least_share = least_percent / 100.0

// `x` and `y` are the layer's top left corner. A scale or an opacity of 1 is 100%.
pub data Pose { x: F64 = 0.0, y: F64 = 0.0, scale: F64 = 1.0, opacity: F64 = 1.0 }

// Converts a point from the layer's own pixels to those of what it's in.
pub fn Pose.outward(self, point: Point) -> Point {
  Point { x: @x + @scale * point.x, y: @y + @scale * point.y }
}

// The opposite of `outward`. It only means something for a pose that isn't collapsed.
pub fn Pose.inward(self, point: Point) -> Point {
  Point { x: (point.x - @x) / @scale, y: (point.y - @y) / @scale }
}

// Whether everything in the layer is squeezed into about one point.
pub fn Pose.is_collapsed(self) -> Bool { @scale < least_share }

pub fn Pose.is_visible(self) -> Bool { @opacity >= least_share and not @is_collapsed() }

// The pose of a child that has the pose `inner` inside this one.
pub fn Pose.holding(self, inner: Pose) -> Pose {
  corner = @outward(Point { x: inner.x, y: inner.y })
  Pose { x: corner.x, y: corner.y, scale: @scale * inner.scale, opacity: @opacity * inner.opacity }
}
