// Small arrays that stand for the processor's vectors, and the operations that the stages share.

pub type Words = [u16; 32]
pub type Weights = [i16; 32]
pub type Integers = [i32; 16]
pub type Floats = [F32; 16]

// Each of these makes a vector from the values of its lanes.
pub inline fn bytes(lane: fn(Int) -> u8) -> [u8; 64] {
  var made = [u8(0); 64]
  for k in 0..64 { made[k] = lane(k) }
  made
}

pub inline fn words(lane: fn(Int) -> u16) -> Words {
  var made = [u16(0); 32]
  for k in 0..32 { made[k] = lane(k) }
  made
}

pub inline fn integers(lane: fn(Int) -> i32) -> Integers {
  var made = [i32(0); 16]
  for k in 0..16 { made[k] = lane(k) }
  made
}

pub inline fn floats(lane: fn(Int) -> F32) -> Floats {
  var made = [F32(0); 16]
  for k in 0..16 { made[k] = lane(k) }
  made
}

// Replaces each pixel, given its index and value. Unlike a plain loop, it uses the widest vectors.
pub inline fn update(edit pixels: [u16], new_value: fn(Int, u16) -> u16) {
  claim every i in 0..pixels.size { pixels[i] == new_value(i, (old pixels)[i]) }

  var at: Size = 0
  while at + 32 <= pixels.size {
    invariant every i in 0..at { pixels[i] == new_value(i, (old pixels)[i]) }
    invariant every i in at..pixels.size { pixels[i] == (old pixels)[i] }

    block = words(k => new_value(at + k, pixels[at + k]))
    for k in 0..32 { pixels[at + k] = block[k] }
    at += 32
  }

  for i in at..pixels.size { pixels[i] = new_value(i, pixels[i]) }
}

// The same bits, with each lane's low word first.
pub inline fn split(pairs: Integers) -> Words {
  claim every k in 0..16 {
    result[2 * k] == u16.wrap(pairs[k]) and result[2 * k + 1] == u16.wrap(pairs[k] >> 16)
  }

  words(k => if k % 2 == 0 { u16.wrap(pairs[k / 2]) } else { u16.wrap(pairs[k / 2] >> 16) })
}

// Adds two products to each sum, in one instruction. That takes the values as signed, and wraps.
pub inline fn add_products(sums: Integers, weights: Weights, values: Words) -> Integers {
  claim every k in 0..16 {
    exact = sums[k]
      + weights[2 * k] * i16.wrap(values[2 * k])
      + weights[2 * k + 1] * i16.wrap(values[2 * k + 1])
    if i32.min_value() <= exact <= i32.max_value() { result[k] == exact }
  }

  factors = signed(values)
  integers(
    k => sums[k] +% (
      i32(weights[2 * k]) * i32(factors[2 * k]) +% i32(weights[2 * k + 1]) * i32(factors[2 * k + 1])
    )
  )
}

pub inline fn signed(values: Words) -> Weights {
  var made = [i16(0); 32]
  for k in 0..32 { made[k] = i16.wrap(values[k]) }
  made
}

// Lane i of the result is the sum of all the lanes of `vector(i)`.
pub inline fn totals(vector: fn(Int) -> Integers) -> Integers {
  var fours = [[i32(0); 16]; 4]
  for i in 0..4 {
    (first, second) =
      (merge(vector(4 * i), vector(4 * i + 1), 1), merge(vector(4 * i + 2), vector(4 * i + 3), 1))
    fours[i] = merge(first, second, 2)
  }

  merge(merge(fours[0], fours[1], 4), merge(fours[2], fours[3], 4), 8)
}

// Adds the lanes whose indexes differ in this bit. `a`'s sums go where it's clear, and `b`'s where
// it's set.
inline fn merge(a: Integers, b: Integers, bit: Int) -> Integers {
  own = integers(k => if k & bit == 0 { a[k] } else { b[k] })
  other = integers(k => if k & bit == 0 { a[k ^ bit] } else { b[k ^ bit] })
  integers(k => own[k] +% other[k])
}

// Reads a table of 64 numbers with shuffles. Each index has to be in range.
pub inline fn look_up(quarters: [Floats; 4], indexes: Integers) -> Floats {
  var found = [F32(0); 16]
  for i in 0..4 {
    quarter = floats(k => quarters[i][k])
    items = floats(k => quarter[indexes[k] & 15])
    found = floats(k => if indexes[k] >= 16 * i32(i) { items[k] } else { found[k] })
  }

  found
}
