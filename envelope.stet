// Finds the lowest of many falling lines, in amortized constant time. Each line that's added has to
// fall faster than the one before, and the points that are asked about can't move left. This is
// often called the convex hull trick.

pub data Line { intercept: i128, descent: Size }

pub fn Line.height_at(self, x: Int) -> i128 { @intercept - i128(@descent) * x }

// A line is the lowest from its `start` until the next piece's. Its `index` is the number of lines
// that were added before it.
type Piece { line: Line, index: Size, start: i128 }

// The pieces before `first` lie to the left of a point that was already asked about.
pub type Envelope { pieces: List<Piece>, first: Size }

pub fn Envelope.new(line: Line) -> Envelope {
  Envelope { pieces: [Piece { line, index: 0, start: 0 }], first: 0 }
}

// Adds a line, and drops the pieces that it hides.
pub fn Envelope.add(edit self, line: Line) {
  index = @pieces[@pieces.size - 1].index + 1
  loop {
    last = @pieces[@pieces.size - 1]
    start = first_point_below(line, last.line)
    if @pieces.size - 1 == @first or start > last.start {
      @pieces.push(Piece { line, index, start })
      return
    }

    _ = @pieces.pop()
  }
}

// Returns the index of the line that's lowest at x. If several tie, it's the one that came first.
pub fn Envelope.lowest_at(edit self, x: Int) -> Size {
  while @first + 1 < @pieces.size and @pieces[@first + 1].start <= x { @first += 1 }
  @pieces[@first].index
}

// Returns the first whole x at which the steeper line is strictly below the other.
fn first_point_below(steeper: Line, other: Line) -> i128 {
  (steeper.intercept - other.intercept).floor_div(steeper.descent - other.descent) + 1
}
