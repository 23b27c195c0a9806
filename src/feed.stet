// The capture stage for a real camera. It reads pictures from a file or a pipe, and remembers its
// place, so a wait can be given up at any byte and taken up again on another thread.
import io
import ./frame { Frame }
import ./pgm { Damage, Header, HeaderParser }

// How a wait for the next picture ended. The night ends with the input, or at its first damage.
pub type Arrival = picture | end | interrupted

type State = in_header | in_body(Header) | whole(Header) | ended | damaged(Damage)

// A picture stays in the reader's buffer until it has been captured.
pub unique type Feed {
  reader: io.Reader,
  parser: HeaderParser = HeaderParser.new(),
  state: State = :in_header,
  pub readonly first: Header? = none,  // That of the first picture, once it's known to be good.
  pub readonly number: Size = 0,       // Of the picture that's next to be captured.
}
  // A picture that can be captured is all there, has the night's size, and keeps to its maximum.
  claim if @state is :whole(header) {
    @first is some(first)
      and (header.width, header.height) == (first.width, first.height)
      and @reader.buffered().size >= header.body_size()
      and header.allows(@reader.buffered()[..header.body_size()])
  }

pub fn Feed.new(take reader: io.Reader) -> Feed { Feed { reader } }

// What's wrong with the picture that ended the night, if anything.
pub fn Feed.damage(self) -> Damage? {
  if @state is :damaged(damage) { damage } else { none }
}

// Waits until all of the next picture has come, and for nothing after it. No stage sees any of a
// picture before it's known to be good.
pub fn Feed.receive(edit self) -> Arrival {
  claim @number == old @number
  claim if result is not :interrupted { (result is :picture) == (@state is :whole(_)) }

  // Nothing is read past the end, or past any damage.
  claim if old @state is :ended | :damaged(_) {
    result is :end and @state == old @state and io.Reader.fill never called
  }

  if @state is :in_header | :in_body(_) {
    @read_picture() catch e {
      match e {
        io.Error { reason: :canceled, .. } => return :interrupted
        io.Error { reason, .. } => @state = :damaged(:unreadable(reason))
        Damage(damage) => @state = :damaged(damage)
      }
    }
  }

  if @state is :whole(_) { :picture } else { :end }
}

fn Feed.read_picture(edit self) {
  while @state is :in_header {
    if @reader.fill(1) == 0 {
      if @parser.has_begun() { fail Damage.cut_short }
      @state = :ended
      return
    }

    byte = @reader.buffered()[0]
    @reader.skip(1)
    if @parser.push(byte) is some(header) { @state = :in_body(header) }
  }

  :in_body(header) = copy @state else panic("a body follows its header")
  if @first is some(first) and not header.has_size_of(first) { fail Damage.changed_size }
  if @reader.fill(header.body_size()) < header.body_size() { fail Damage.cut_short }
  if not header.allows(@reader.buffered()[..header.body_size()]) { fail Damage.above_maximum }
  (@state, @first) = (:whole(header), @first else header)
}

// Overwrites the frame's strip with its samples. The strips have to come from the top down.
pub fn Feed.capture(edit self, edit picture: Frame) {
  require picture.number == @number

  picture.maximum = @copy_samples(picture.strip.top * picture.width, edit picture.strip.pixels)
}

// Copies the picture's samples from the one at `start` on, and returns its maximum. After the last
// of them, it moves on to the next picture.
pub fn Feed.copy_samples(edit self, start: Size, edit samples: [u16]) -> pgm.Maximum {
  :whole(header) = copy @state else panic("a picture is received before it's captured")
  header.unpack(@reader.buffered()[..header.body_size()], start, edit samples)
  if start + samples.size == header.width * header.height {
    @reader.skip(header.body_size())
    @state = :in_header
    @number += 1
  }

  header.maximum
}
