// The binary PGM format: a header, and then a picture's samples, row by row.
import system { FsError }
import ./frame { Side }

// The largest sample that a picture may have.
pub type Maximum = Int where 1 <= it <= 65_535

pub data Header { width: Side, height: Side, maximum: Maximum }

pub type Damage =
  | cut_short
  | unreadable(FsError)
  | bad_header
  | bad_size
  | changed_size
  | above_maximum

// It goes after the picture's name.
pub Damage is Shown {
  fn text(self) -> LogLine {
    match self {
      :cut_short => "is cut short"
      :unreadable(reason) => "can't be read: {reason}"
      :bad_header => "has a bad header"
      :bad_size => "has a side that isn't a multiple of 8, from 8 to 8192"
      :changed_size => "isn't the size of the first picture"
      :above_maximum => "has a sample above its maximum"
    }
  }
}

// Unlike `is_space`, it has the vertical tab, as PGM does.
const whitespace = ascii_set_where(byte => byte is ' ' | '\t'..='\r')

type Place = before | in_magic | after_magic | in_gap | in_comment | in_number

// Reads a header a byte at a time, so it can stop anywhere, and needs no room for a long one.
pub type HeaderParser { place: Place = :before, numbers: List<u16> = [] }

pub fn HeaderParser.new() -> HeaderParser { HeaderParser {} }

// Whether it has had anything but whitespace.
pub fn HeaderParser.has_begun(self) -> Bool { @place is not :before }

// Returns the header at its last byte, and is then ready for the next picture's.
pub fn HeaderParser.push(edit self, byte: u8) -> Header? {
  is_blank = whitespace.has(byte)
  is_in_maximum = @place is :in_number and @numbers.size == 3
  if is_in_maximum and is_blank { return replace(edit self, HeaderParser {}).header() }

  @place = match @place {
    :before if is_blank => :before
    :before if byte == 'P' => :in_magic
    :in_magic if byte == '5' => :after_magic
    :in_comment => if byte is '\n' | '\r' { :in_gap } else { :in_comment }
    :after_magic | :in_gap | :in_number if is_blank => :in_gap
    :after_magic | :in_gap | :in_number if byte == '#' and not is_in_maximum => :in_comment
    :in_gap | :in_number if byte.is_digit() => {
      @add_digit(byte - '0')
      :in_number
    }
    else => fail Damage.bad_header
  }

  none
}

fn HeaderParser.add_digit(edit self, digit: u8) {
  if @place is :in_gap { @numbers.push(0) }
  too_large = if @numbers.size < 3 { Damage.bad_size } else { Damage.bad_header }
  edit number = @numbers[@numbers.size - 1]
  number = u16.of(10 * Int(number) + digit) else fail too_large
}

fn HeaderParser.header(self) -> Header {
  width = Side.of(@numbers[0]) else fail Damage.bad_size
  height = Side.of(@numbers[1]) else fail Damage.bad_size
  maximum = Maximum.of(@numbers[2]) else fail Damage.bad_header
  Header { width, height, maximum }
}

pub fn Header.has_size_of(self, other: Header) -> Bool {
  @width == other.width and @height == other.height
}

// In bytes.
pub fn Header.sample_size(self) -> Size {
  if @maximum > 255 { 2 } else { 1 }
}

pub fn Header.body_size(self) -> Size { @width * @height * @sample_size() }

spec fn Header.sample(self, body: [u8], index: Int) -> Int {
  if @maximum <= 255 { body[index] } else { 256 * body[2 * index] + body[2 * index + 1] }
}

// Whether no sample is above the maximum.
pub simd fn Header.allows(self, body: [u8]) -> Bool {
  require body.size == @body_size()
  claim result == every index in 0..@width * @height { @sample(body, index) <= @maximum }

  if @maximum is 255 | 65_535 { return true }
  var highest: u16 = 0
  if @sample_size() == 1 {
    for sample in body { highest = max(highest, sample) }
  } else {
    for index in 0..body.size / 2 { highest = max(highest, wide_sample(body, index)) }
  }

  highest <= @maximum
}

// Overwrites `samples` with the picture's, from the one at `first` on.
pub simd fn Header.unpack(self, body: [u8], first: Size, edit samples: [u16]) {
  claim every i in 0..samples.size { samples[i] == @sample(body, first + i) }

  if @sample_size() == 1 {
    part = body[first..][..samples.size]
    for i in 0..samples.size { samples[i] = part[i] }
  } else {
    part = body[2 * first..][..2 * samples.size]
    for i in 0..samples.size { samples[i] = wide_sample(part, i) }
  }
}

inline fn wide_sample(bytes: [u8], index: Size) -> u16 {
  256 * u16(bytes[2 * index]) + u16(bytes[2 * index + 1])
}
