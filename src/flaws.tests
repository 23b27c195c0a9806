import ./plain

fn matches_plain(width: Side, height: Side, seed: Int) -> Bool {
  var rng = random.new(0)
  (flaws, lens) = (Flaws.new(width, height, edit rng), plain.optics_for(width, height))
  rng = random.new(seed)
  pixels = List.filled_by(width * height, _ => u16(65_535 - rng.below(1 << rng.below(17))))
  var readings = copy pixels
  var plain_readings = copy pixels
  var light = copy pixels
  var plain_light = copy pixels
  for top in 0..height by 4 {
    flaws.expose(top, edit readings[top * width..][..4 * width])
    flaws.flatten(top, edit light[top * width..][..4 * width])
  }

  plain.expose(edit plain_readings, lens)
  plain.flatten(edit plain_light, lens)
  readings == plain_readings and light == plain_light
}

test "the compact tables give what full ones do" (across: u8, down: u8, seed: Int) {
  expect matches_plain(8 + 8 * (Int(across) % 20), 8 + 8 * (Int(down) % 6), seed)
}

test "they do where a transmission is within rounding of a whole number" {
  (width, height) = each((24, 720), (720, 8), (136, 136))
  expect matches_plain(width, height, 1)
}
