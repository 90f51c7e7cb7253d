// How much water a pool holds at each waterline.
import ./measures { Depth, Volume, max_slice_volume, max_slices }
import ./shape { Shape }
import ./slice { Slice }

// Every drain needs the full volume, and a curved pool has many slices, so it's only added up once.
pub type Pool { pub readonly shape: Shape, slices: List<Slice>, full: Volume }
  claim @slices.size <= max_slices
  claim @full == @slices.sum(part => part.water_left(0))

pub fn Pool.new(shape: Shape) -> Pool {
  slices = shape.slices()
  Pool { shape, slices, full: water_in(slices, 0) }
}

fn water_in(slices: [Slice], drop: Depth) -> Volume {
  require slices.size <= max_slices
  claim result == slices.sum(part => part.water_left(drop))
  claim never panics

  var total: i128 = 0
  for index, part in slices {
    invariant 0 <= total <= index * max_slice_volume

    total += part.water_left(drop)
  }

  total
}

pub fn Pool.water_left(self, drop: Depth) -> Volume { water_in(@slices, drop) }

pub fn Pool.volume(self) -> Volume { @full }

pub fn Pool.water_drained(self, drop: Depth) -> Volume { @volume() - @water_left(drop) }

pub proof fn deeper_leaves_less(pool: Pool, drop: Depth, deeper: Depth) {
  require drop <= deeper
  claim pool.water_left(deeper) <= pool.water_left(drop)

  prove every part in pool.slices { part.water_left(deeper) <= part.water_left(drop) } by {
    slice.deeper_leaves_less(part, drop, deeper)
  }
}

// A rectangle holds its width times the area of its side wall, to the nearest unit of volume.
pub proof fn rectangle_follows_its_floor(shape: Shape) {
  require shape.outline is :rectangle

  spec deep_end = shape.length - shape.shelf - shape.slope
  spec level_wall = shape.shelf * shape.shallow + deep_end * shape.deep
  spec both_walls = 2 * level_wall + shape.slope * (shape.shallow + shape.deep)
  claim 0 <= 2 * Pool(shape).volume() - shape.width * both_walls <= 1

  parts = Pool(shape).slices
  twice_the_slope = shape.slope * shape.width * (shape.shallow + shape.deep)
  prove parts[0].water_left(0) == shape.shelf * shape.width * shape.shallow
  prove 0 <= 2 * parts[1].water_left(0) - twice_the_slope <= 1

  // With the deep end, those are all three of its slices.
  prove parts[2].water_left(0) == deep_end * shape.width * shape.deep
  prove Pool(shape).volume()
    == parts[0].water_left(0) + parts[1].water_left(0) + parts[2].water_left(0)
}
