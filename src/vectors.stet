// Small arrays that stand for the processor's vectors, and the operations that the stages share.

pub type Words = [u16; 32]

// Each of these makes a vector from the values of its lanes.
pub inline fn bytes(lane: fn(Int) -> u8) -> [u8; 64] {
  var made = [u8(0); 64]
  for k in 0..64 { made[k] = lane(k) }
  made
}

pub inline fn words(lane: fn(Int) -> u16) -> Words {
  var made = [u16(0); 32]
  for k in 0..32 { made[k] = lane(k) }
  made
}
