// A picture on its way through the pipeline, with what the stages have found in it so far.
import ./tiles { Tiles }

// The background is estimated in square tiles of this many pixels a side.
pub const tile_side = 8

pub type Side = Int
  where 0 < it <= 8192 and it % tile_side == 0, "has to be a multiple of 8, from 8 to 8192"

pub data Point { x: u16, y: u16 }

// This much light above the background is more than noise.
pub const bright: u16 = 250

// A bright pixel, and the light that it has above the sky's.
pub data Glint { point: Point, light: u16 }

// Glints are listed row by row, like pixels.
pub fn Point.rank(self) -> Int { (Int(@y) << 16) + @x }

// One frame doesn't show which way a streak was drawn, so its ends are in no special order.
pub data Streak { ends: (Point, Point), light: Int }

// The pixels are stored row by row. It's unique so that a handoff can never copy them.
pub unique type Frame {
  pub readonly width: Side,
  pub readonly height: Side,
  pub pixels: List<u16>,
  pub calibrated: Tiles,
  pub number: Size = 0,
  pub stars: Size = 0,
  pub sky_level: u16 = 0,
  pub glints: List<Glint> = [],
  pub streaks: List<Streak> = [],
}

pub fn Frame.new(width: Side, height: Side) -> Frame {
  Frame {
    width,
    height,
    pixels: List.filled(width * height, u16(0)),
    calibrated: Tiles.new(width, height),
  }
}
