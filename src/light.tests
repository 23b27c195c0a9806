import system { FakeDisk, FakeStdin }
import ./pictures { Picture }

with Stdin = FakeStdin.new([]), Fs, Disk, FileInfo, FileControl = FakeDisk.new()

test "every sample's light is rounded down" (maximum: Maximum) {
  var pixels = List.filled_by(maximum + 1, sample => u16(sample))
  to_light(edit pixels, maximum)
  expect pixels == List.filled_by(maximum + 1, sample => u16(sample * 4096 / (maximum + 1)))
}

fn dark_from(bytes: [u8]) -> Dark {
  Stdin.input = bytes
  Dark.read(io.stdin())
}

test "the dark picture's light is taken from the same pixel, and stops at zero" {
  var covered = Picture.flat(8, 48, 1023, 0)
  covered.samples[320..323].copy_from([1, 400, 1023])
  dark = dark_from(covered.bytes())

  var picture = Frame.new(8, 48), buffer = List<u16>()
  picture.maximum = 255
  for index in 0..2 {
    picture.with_strip(index, edit buffer, (edit each) => {
      each.strip.pixels.fill(100)
      calibrate(dark, edit each)
    })

    expect buffer[..4] == if index == 0 { [1600, 1600, 1600, 1600] } else { [1596, 0, 0, 1600] }
  }
}

test "a dark file is exactly one good picture, with any whitespace around it" {
  good = Picture.flat(8, 8, 255, 7).bytes()
  expect dark_from(concat(["\n", good, " \n"])).pixels == List.filled(64, u16(112))
  expect dark_from(" ") fails :empty
  expect dark_from(good[..good.size - 1]) fails :damaged(:cut_short)
  expect dark_from(Picture.flat(8, 8, 6, 7).bytes()) fails :damaged(:above_maximum)
  expect dark_from(good + good) fails :extra
  expect dark_from(concat([good, "#"])) fails :extra
}
