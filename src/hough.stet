// A Hough transform, which finds the lines in a tangle of points. Each point votes for a line in
// every direction.
import math { pi }
import ./frame { Bounds, Point }
import ./lines { Direction, Line }
import ./outline { least_length }
import ./votes { Ballot, Fan, most_votes }

// A thin streak's pixels may share their votes between two neighboring lines.
pub const least_votes = least_length / 2

const direction_count = 360

const directions =
  List.filled_by(direction_count, i => Direction.at(pi * F64(i) / F64(direction_count)))

const fans = directions.chunks(16).map(fan_of)

fn fan_of(some_directions: [Direction]) -> Fan {
  var fan = [i16(0); 32]
  for k, direction in some_directions {
    (fan[2 * k], fan[2 * k + 1]) = (-direction.sin, direction.cos)
  }

  fan
}

// A direction, and the votes of its best line when they were last counted.
data Candidate { direction: Direction, votes: u32 }

fn is_stronger(a: Candidate, b: Candidate) -> Bool { a.votes > b.votes }

// Scratch space for one direction's votes. The line through `corner` has those in the middle.
type Tally { corner: Point, votes: List<u16> }

fn Tally.new(bounds: Bounds) -> Tally {
  Tally { corner: bounds.corner, votes: List.filled(2 * (bounds.width + bounds.height), u16(0)) }
}

pub type Hough { ranking: Heap<Candidate>, tally: Tally }

// The points go row by row.
pub fn Hough.new(points: [Point]) -> Hough {
  var tally = Tally.new(Bounds.of(points))
  ranking = Heap.of(candidates(points, edit tally), is_stronger)
  Hough { ranking, tally }
}

// Returns the line that has the most votes from the points that are left, if it has enough. They
// have to be among those of the call before.
pub fn Hough.strongest_line(edit self, points: [Point]) -> Line? {
  if points.size < least_votes { return none }

  // Votes only fall as points are used, so a direction is counted again only when it reaches the
  // top. That needs one row of the usual table of votes, which stays in the fastest cache.
  while @ranking.pop(is_stronger) is some(stale) and stale.votes >= least_votes {
    (line, votes) = best_line(stale.direction, points, edit @tally)
    @ranking.push(Candidate { ..stale, votes }, is_stronger)
    if votes >= stale.votes { return line }
  }

  none
}

fn candidates(points: [Point], edit tally: Tally) -> List<Candidate> {
  var ballot = Ballot.new(points, Bounds.of(points))
  counts = fans.map(fan => ballot.count(fan))
  List.filled_by(direction_count, i => {
    (direction, count) = (directions[i], counts[i / 16][i % 16])
    if count < most_votes { return Candidate { direction, votes: count } }
    (_, votes) = best_line(direction, points, edit tally)
    Candidate { direction, votes }
  })
}

// Of the lines with the most votes, it returns the one that got them first, and its votes.
simd fn best_line(direction: Direction, points: [Point], edit tally: Tally) -> (Line, u16) {
  origin = tally.votes.size / 2 - direction.beside(tally.corner)
  tally.votes.fill(0)
  var offset: i32 = 0, most: u16 = 0
  for beside in points.map(point => direction.beside(point)) {
    votes = tally.votes[origin + beside] + 1
    tally.votes[origin + beside] = votes
    if votes > most { (offset, most) = (beside, votes) }
  }

  (Line { direction, offset }, most)
}
