// A pool as it's measured, and how it's cut into slices.
import ./measures { Area, Depth, Length, slope_slice_count }
import ./slice { Slice }

// The pool as it's seen from above. An L is a rectangle with a wing.
pub type Outline = rectangle | ell(Wing) | rounded | oval

// A wing's floor is level, and may be above or below any part of the main floor.
pub data Wing { length: Length, width: Length, depth: Depth }

// From the shallow wall, the floor is level for the length of `shelf`, falls evenly for the length
// of `slope`, and is level again from there to the deep wall.
pub data Shape {
  outline: Outline,
  length: Length,
  width: Length,
  shallow: Depth,
  deep: Depth,
  shelf: Length,
  slope: Length,
} where shallow <= deep and shelf + slope <= length

pub spec fn Shape.is_straight(self) -> Bool { @outline is :rectangle | :ell(_) }

// A wing holds a box of water, from its floor up to the waterline.
pub spec fn Shape.water_in_wing(self, drop: Depth) -> Int {
  if @outline is :ell(wing) { wing.length * wing.width * max(wing.depth - drop, 0) } else { 0 }
}

pub fn Shape.slices(self) -> List<Slice> {
  match @outline {
    :rectangle => @straight_slices()
    :ell(wing) => @straight_slices() + [level(wing.length * wing.width, wing.depth)]
    :rounded | :oval => @curved_slices()
  }
}

fn level(area: Area, depth: Depth) -> Slice { Slice { area, near: depth, far: depth } }

fn Shape.straight_slices(self) -> List<Slice> {
  [
    level(@shelf * @width, @shallow),
    Slice { area: @slope * @width, near: @shallow, far: @deep },
    level((@length - @shelf - @slope) * @width, @deep),
  ]
}

fn Shape.curved_slices(self) -> List<Slice> {
  shallow_end = level(@area_between(0, @shelf), @shallow)
  deep_end = level(@area_between(@shelf + @slope, @length), @deep)
  [shallow_end] + List.filled_by(slope_slice_count, index => @slice_of_slope(index)) + [deep_end]
}

fn Shape.slice_of_slope(self, index: Int) -> Slice {
  fall = @deep - @shallow
  Slice {
    area: @area_between(@shelf + part_of(@slope, index), @shelf + part_of(@slope, index + 1)),
    near: @shallow + part_of(fall, index),
    far: @shallow + part_of(fall, index + 1),
  }
}

fn part_of(whole: Int, slices: Int) -> Int { whole * slices / slope_slice_count }

// How far each end's curve reaches along the pool. A curved end is half of an ellipse.
fn Shape.curve_length(self) -> Length {
  match @outline {
    :rectangle | :ell(_) => 0
    :rounded => min(@width, @length) / 2
    :oval => @length / 2
  }
}

// The surface between two distances from the shallow wall of a pool with curved ends.
fn Shape.area_between(self, from: Length, to: Length) -> Area {
  @area_past_middle(to) - @area_past_middle(from)
}

// This is negative before the middle. Measuring from there makes the two ends round alike.
fn Shape.area_past_middle(self, distance: Length) -> Int {
  offset = F64(distance) - F64(@length) / 2.0
  curve = F64(@curve_length())
  straight = min(offset.abs(), F64(@length) / 2.0 - curve)
  into_curve = offset.abs() - straight
  curved = if into_curve > 0.0 { curve * under_unit_circle(into_curve / curve) } else { 0.0 }
  area = (F64(@width) * (straight + curved)).to_int() else panic("an area is always finite")
  if offset < 0.0 { -area } else { area }
}

// The area under the top half of a unit circle, from its center out to `x`.
fn under_unit_circle(x: F64) -> F64 { (x * (1.0 - x * x).sqrt() + x.asin()) / 2.0 }

// How far from the shallow wall the floor is bare, once the water has been lowered by `drop`.
pub fn Shape.bare_length(self, drop: Depth) -> Length {
  if drop < @shallow { return 0 }
  if drop >= @deep { return @length }
  @shelf + @slope * (drop - @shallow) / (@deep - @shallow)
}
