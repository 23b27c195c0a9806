import random
import system { FakeDisk, FakeStdin }
import tasks
import ./pictures { Picture }

with Stdin = FakeStdin.new([]), Fs, Disk, FileInfo, FileControl = FakeDisk.new()

// Captures the picture that has been received, a strip at a time.
fn Feed.take_picture(edit self) -> Picture {
  Header { width, height, .. } = @first else panic("a picture has come")
  var picture = Frame.new(width, height), samples = List<u16>(), buffer = List<u16>()
  picture.number = @number
  for index in 0..picture.strip_count() {
    picture.with_strip(index, edit buffer, (edit each) => @capture(edit each))
    samples.extend(buffer)
  }

  Picture { width, height, maximum: picture.maximum, samples }
}

// It gives up each wait after 3 ms, and tries again.
fn Feed.take_all(edit self) -> List<Picture> {
  var taken = List<Picture>()
  loop {
    match tasks.race(() => @receive(), () => tasks.sleep(3ms)).0 {
      :picture => taken.push(@take_picture())
      :interrupted => continue
      :end => return taken
    }
  }
}

test "the good pictures are read back, however the bytes are split, delayed or damaged" (
  seed: Int,
  is_damaged: Bool,
) {
  var rng = random.new(seed)
  (width, height) = (8 + 8 * rng.below(2), 8 + 40 * rng.below(2))
  good =
    List.filled_by(rng.below(4), number => pictures.any_picture(width, height, number, edit rng))
  (tail, damage) =
    pictures.any_damage(pictures.any_picture(width, height, 0, edit rng), good.size > 0, edit rng)
  var bytes = pictures.any_recording(good, edit rng), time = 0ms
  if is_damaged { bytes.extend(tail) }
  for piece in bytes.chunks([1, 7, 500][rng.below(3)]) {
    time += 1ms * (rng.below(3) * rng.below(4))
    Stdin.after(time, piece)
  }

  var feed = Feed.new(io.stdin())
  expect feed.take_all() == good
  expect feed.number == good.size and feed.damage() == if is_damaged { some(damage) } else { none }
  expect feed.receive() is :end
}

const plain = Picture { width: 8, height: 8, maximum: 255, samples: List.filled(64, u16(10)) }

test "a picture arrives with its last byte, while the input stays open" {
  (Stdin.input, Stdin.stays_open) = (plain.bytes(), true)
  var feed = Feed.new(io.stdin())
  expect feed.receive() is :picture
  expect feed.take_picture() == plain
  expect tasks.race(() => feed.receive(), () => tasks.sleep(1h)).0 is :interrupted
}

test "a picture is cut short wherever it stops" {
  whole = plain.bytes(" #\n")
  Stdin.input = whole + copy whole[..each(1..whole.size)]
  var feed = Feed.new(io.stdin())
  expect feed.take_all() == [plain] and feed.damage() == :cut_short
}

test "a read that fails damages just the picture that needs it" {
  Stdin.input = plain.bytes() + plain.bytes() + concat(["P5 8"])
  var feed = Feed.new(io.stdin())
  expect feed.receive() is :picture
  Stdin.read_into.answer_next(:failed(:other))
  expect feed.take_all() == [plain, plain] and feed.damage() == :unreadable(:other)
}
