// Small arrays that stand for the processor's vectors, and the operations that the stages share.

pub type Words = [u16; 32]

// Each of these makes a vector from the values of its lanes.
pub inline fn bytes(lane: fn(Int) -> u8) -> [u8; 64] {
  var made = [u8(0); 64]
  for k in 0..64 { made[k] = lane(k) }
  made
}

pub inline fn words(lane: fn(Int) -> u16) -> Words {
  var made = [u16(0); 32]
  for k in 0..32 { made[k] = lane(k) }
  made
}

// Replaces each pixel, given its index and value. Unlike a plain loop, it uses the widest vectors.
pub inline fn update(edit pixels: [u16], new_value: fn(Int, u16) -> u16) {
  var at: Size = 0
  while at + 32 <= pixels.size {
    block = words(k => new_value(at + k, pixels[at + k]))
    for k in 0..32 { pixels[at + k] = block[k] }
    at += 32
  }

  for i in at..pixels.size { pixels[i] = new_value(i, pixels[i]) }
}
