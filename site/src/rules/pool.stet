// How much water a pool holds at each waterline.
import ./measures { Depth, Volume, max_slice_volume, max_slices }
import ./shape { Shape }
import ./slice { Slice }

// Every drain needs the full volume, and a curved pool has many slices, so it's only added up once.
pub type Pool { pub readonly shape: Shape, slices: List<Slice>, full: Volume }
  claim @shape.slices() returns _ and @slices == @shape.slices()
  claim @slices.size <= max_slices
  claim @full == @slices.sum(part => part.water_left(0))

pub fn Pool.new(shape: Shape) -> Pool {
  claim result.shape == shape

  slices = shape.slices()
  Pool { shape, slices, full: water_in(slices, 0) }
}

fn water_in(slices: [Slice], drop: Depth) -> Volume {
  require slices.size <= max_slices
  claim result == slices.sum(part => part.water_left(drop))
  claim never panics

  var total: i128 = 0
  for index, part in slices {
    invariant 0 <= total <= index * max_slice_volume

    total += part.water_left(drop)
  }

  total
}

pub fn Pool.water_left(self, drop: Depth) -> Volume { water_in(@slices, drop) }

pub fn Pool.volume(self) -> Volume { @full }

pub fn Pool.water_drained(self, drop: Depth) -> Volume {
  claim result + @water_left(drop) == @water_left(0)
  claim never panics

  proof deeper_leaves_less(self, 0, drop)
  @volume() - @water_left(drop)
}

pub proof fn deeper_leaves_less(pool: Pool, drop: Depth, deeper: Depth) {
  require drop <= deeper
  claim pool.water_left(deeper) <= pool.water_left(drop)

  prove every part in pool.slices { part.water_left(deeper) <= part.water_left(drop) } by {
    slice.deeper_leaves_less(part, drop, deeper)
  }
}

// Until its floor shows, a rectangle holds its width times the wet part of a side wall, and an L
// holds the water in its wing as well. That's to the nearest unit of volume, and at a drop of 0
// it's the full pool.
pub proof fn straight_pool_over_its_floor(pool: Pool, drop: Depth) {
  require pool.shape.is_straight() and drop <= pool.shape.shallow

  spec shape = pool.shape
  spec (shallow, deep) = (shape.shallow - drop, shape.deep - drop)
  spec level_wall = shape.shelf * shallow + (shape.length - shape.shelf - shape.slope) * deep
  spec both_walls = 2 * level_wall + shape.slope * (shallow + deep)
  spec wing = shape.water_in_wing(drop)
  claim 0 <= 2 * (pool.water_left(drop) - wing) - shape.width * both_walls <= 1

  parts = pool.slices
  straight_pool_adds_up(pool, drop)
  prove parts[0].water_left(drop) == shape.shelf * shape.width * shallow
  prove 0 <= 2 * parts[1].water_left(drop) - shape.slope * shape.width * (shallow + deep) <= 1
  prove parts[2].water_left(drop) == (shape.length - shape.shelf - shape.slope) * shape.width * deep
}

// Below that, the shallow end is dry. What's left is in any wing, over the deep end, and in a
// wedge over the share `depth / fall` of the slope. It's rounded up by less than a unit.
pub proof fn straight_pool_on_its_slope(pool: Pool, drop: Depth) {
  require pool.shape.is_straight() and pool.shape.shallow < drop < pool.shape.deep

  spec shape = pool.shape
  spec (depth, fall) = (shape.deep - drop, shape.deep - shape.shallow)
  spec deep_end = (shape.length - shape.shelf - shape.slope) * shape.width * depth
  spec wedge = shape.slope * shape.width * depth * depth
  spec wing = shape.water_in_wing(drop)
  claim wedge <= 2 * fall * (pool.water_left(drop) - wing - deep_end) < wedge + 2 * fall

  parts = pool.slices
  straight_pool_adds_up(pool, drop)
  prove parts[2].water_left(drop) == deep_end
  slice.bare_slope_holds_a_wedge(parts[1], drop)
}

// Its slices are the shallow end, the slope, the deep end and perhaps a wing.
proof fn straight_pool_adds_up(pool: Pool, drop: Depth) {
  require pool.shape.is_straight()

  spec parts = pool.slices
  spec wing = pool.shape.water_in_wing(drop)
  claim pool.water_left(drop)
    == parts[0].water_left(drop) + parts[1].water_left(drop) + parts[2].water_left(drop) + wing

  prove wing == if parts.size == 4 { parts[3].water_left(drop) } else { 0 }
}

pub proof fn only_a_wing_is_below_the_deep_end(pool: Pool, drop: Depth) {
  require drop >= pool.shape.deep
  claim pool.water_left(drop) == pool.shape.water_in_wing(drop)

  if pool.shape.is_straight() {
    straight_pool_adds_up(pool, drop)
  } else {
    prove every part in pool.slices { part.water_left(drop) == 0 }
  }
}
