// A picture's samples, in the color planes and 8 by 8 blocks that JPEG uses.
import math { pi }

pub type Sampling = Int where 1 <= it <= 4

// A picture is coded in units, each of which has `across` by `down` blocks of this plane. `samples`
// has rows of `width`, and covers whole units, so it may reach past the picture's edge.
pub data Plane { id: u8, across: Sampling, down: Sampling, width: Int = 0, samples: List<u8> = [] }

pub data Raster { width: Int, height: Int, planes: List<Plane> } where not planes.is_empty()

pub fn Raster.unit_width(self) -> Int {
  8 * (@planes.map(plane => plane.across).max() else panic("there's a plane"))
}

pub fn Raster.unit_height(self) -> Int {
  8 * (@planes.map(plane => plane.down).max() else panic("there's a plane"))
}

pub fn Raster.unit_columns(self) -> Int { @width.ceil_div(@unit_width()) }
pub fn Raster.unit_rows(self) -> Int { @height.ceil_div(@unit_height()) }

// The position in a block of each frequency, in the order that a file stores them.
pub const zigzag: [u8; 64] = [
  0, 1, 8, 16, 9, 2, 3, 10, 17, 24, 32, 25, 18, 11, 4, 5, 12, 19, 26, 33, 40, 48, 41, 34, 27, 20,
  13, 6, 7, 14, 21, 28, 35, 42, 49, 56, 57, 50, 43, 36, 29, 22, 15, 23, 30, 37, 44, 51, 58, 59, 52,
  45, 38, 31, 39, 46, 53, 60, 61, 54, 47, 55, 62, 63,
]

pub type Block = [F64; 64]

// How many samples stand for a block's side, and so the scale in eighths.
pub type Side = Int where 1 <= it <= 8

// One direction of the cosine transform, as a matrix.
pub type Transform { side: Side, weights: Block }

// Only the lowest frequencies are used, which scales a block down with no resampling.
pub fn Transform.to_samples(side: Side) -> Transform {
  var weights = [0.0; 64]
  for sample in 0..side {
    for frequency in 0..side {
      weights[sample * 8 + frequency] = cosine(sample, frequency, side)
    }
  }

  Transform { side, weights }
}

pub fn Transform.to_frequencies() -> Transform {
  var weights = [0.0; 64]
  for frequency in 0..8 {
    for sample in 0..8 {
      weights[frequency * 8 + sample] = cosine(sample, frequency, 8)
    }
  }

  Transform { side: 8, weights }
}

fn cosine(sample: Int, frequency: Int, side: Side) -> F64 {
  if frequency == 0 { return F64(0.125).sqrt() }
  (F64((2 * sample + 1) * frequency) * pi / F64(2 * side)).cos() / 2.0
}

// Reads and writes just the top left corner of the block, `side` by `side`.
pub fn Transform.apply(self, block: Block) -> Block { @rows_to_columns(@rows_to_columns(block)) }

fn Transform.rows_to_columns(self, block: Block) -> Block {
  var turned = [0.0; 64]
  for row in 0..@side {
    for to in 0..@side {
      var sum = 0.0
      for from in 0..@side { sum += @weights[to * 8 + from] * block[row * 8 + from] }
      turned[to * 8 + row] = sum
    }
  }

  turned
}
