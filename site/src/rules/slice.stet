import ./measures { Area, Depth, Volume, divide_up, max_slice_volume }

// A piece of the pool from one side wall to the other. It has `area` at the surface, and its floor
// falls evenly from `near` to `far`.
pub data Slice { area: Area, near: Depth, far: Depth } where near <= far

// The water that's left in the slice once the surface has been lowered by `drop`. It's rounded up,
// so that a slice with any water in it never counts as empty.
pub fn Slice.water_left(self, drop: Depth) -> Volume {
  claim (result > 0) == (@area > 0 and drop < @far)
  claim result <= max_slice_volume
  claim never panics

  if drop >= @far { return 0 }

  // While the whole floor is covered, the water is a trapezoid when seen from the side.
  if drop <= @near { return divide_up(i128(@area) * (@near + @far - 2 * drop), 2) }

  // Below that it's a triangle, which gets shorter as well as shallower.
  depth = @far - drop
  divide_up(i128(@area) * depth * depth, 2 * (@far - @near))
}

pub proof fn deeper_leaves_less(slice: Slice, drop: Depth, deeper: Depth) {
  require drop <= deeper
  claim slice.water_left(deeper) <= slice.water_left(drop)

  if slice.near < deeper < slice.far {
    // The wedge at `deeper` fits inside the one at `drop`, or inside the slope's whole wedge.
    small = slice.far - deeper
    large = slice.far - max(drop, slice.near)
    mul_monotonic(small * small, large * large, slice.area)
    bare_slope_holds_a_wedge(slice, deeper)
    if drop <= slice.near {
      mul_monotonic(large, slice.near + slice.far - 2 * drop, slice.area)
      mul_monotonic(slice.area * large, 2 * slice.water_left(drop), large)
    }
  }
}

// Until the floor shows, a drain takes out the surface's area times its drop.
pub proof fn covered_floor_loses_a_slab(slice: Slice, drop: Depth) {
  require drop <= slice.near
  claim slice.water_left(0) - slice.water_left(drop) == slice.area * drop
}

// After that, the wedge of water shrinks with the square of its depth, give or take the rounding.
pub proof fn bare_slope_holds_a_wedge(slice: Slice, drop: Depth) {
  require slice.near < drop < slice.far

  spec fall = slice.far - slice.near
  spec wedge = slice.area * (slice.far - drop) * (slice.far - drop)
  claim wedge <= 2 * fall * slice.water_left(drop) < wedge + 2 * fall
}
