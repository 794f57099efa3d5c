// Finds the lowest of many falling lines, in amortized constant time. Each line that's added has to
// fall faster than the one before, and the points that are asked about can't move left. This is
// often called the convex hull trick.

pub data Line { intercept: i128, descent: Size }

// Whether its intercept is small enough that the difference of two can't overflow.
pub spec fn is_in_range(line: Line) -> Bool { -(1 << 125) <= line.intercept <= 1 << 125 }

pub spec fn height(line: Line, x: Int) -> Int { line.intercept - line.descent * x }

// A line is the lowest from its `start` until the next piece's. Its `index` is the number of lines
// that were added before it.
type Piece { line: Line, index: Size, start: i128 }

pub type Envelope {
  pieces: List<Piece>,
  // The pieces before this one lie to the left of a point that was already asked about.
  first: Size,
  // Every line that was added, and the last point that was asked about.
  pub readonly lines: ProofOnly<List<Line>>,
  pub readonly reached: ProofOnly<Int>,
}
  claim @first < @pieces.size and @pieces[@pieces.size - 1].index == @lines.size - 1
  claim are_from(@pieces, @lines) and are_in_order(@pieces, @first)
  claim every index, line in @lines { is_in_range(line) and index <= line.descent }
  // No line that was dropped is needed, at any point that's still to come.
  claim every x: Int {
    every index, line in @lines { x < @reached or is_beaten(line, index, @pieces[@first..], x) }
  }

pub fn Envelope.new(line: Line) -> Envelope {
  proved require is_in_range(line)
  claim result.lines == [line] and result.reached == 0

  pieces: List<Piece> = [Piece { line, index: 0, start: 0 }]
  Envelope { pieces, first: 0, lines: proof_only([line]), reached: proof_only(0) }
}

// Adds a line, and drops the pieces that it hides.
pub fn Envelope.add(edit self, line: Line) {
  proved require is_in_range(line) and every earlier in @lines { earlier.descent < line.descent }
  claim never panics
  claim @lines == old @lines + [line] and @reached == old @reached

  index = @pieces[@pieces.size - 1].index + 1
  loop {
    invariant @first < @pieces.size and are_from(@pieces, @lines) and are_in_order(@pieces, @first)

    // A piece is only dropped if, at each point, the new line or a piece that's kept beats it.
    invariant every x: Int {
      every at, earlier in @lines {
        x < @reached
          or height(line, x) < height(earlier, x)
          or is_beaten(earlier, at, @pieces[@first..], x)
      }
    }

    last = @pieces[@pieces.size - 1]
    start = first_point_below(line, last.line)
    if @pieces.size - 1 == @first or start > last.start {
      @pieces.push(Piece { line, index, start })
      @lines = proof_only(@lines + [line])
      return
    }

    _ = @pieces.pop()
  }
}

// Returns the index of the line that's lowest at x. If several tie, it's the one that came first.
pub fn Envelope.lowest_at(edit self, x: Int) -> Size {
  proved require x >= @reached
  claim result < @lines.size
    and every line in @lines { height(@lines[result], x) <= height(line, x) }
  claim every earlier in 0..result { height(@lines[result], x) < height(@lines[earlier], x) }
  claim @lines == old @lines and @reached == x

  while @first + 1 < @pieces.size and @pieces[@first + 1].start <= x { @first += 1 }

  proof first_is_lowest(@pieces, @first, x, @pieces.size - 1)
  @reached = proof_only(x)
  @pieces[@first].index
}

// Returns the first whole x at which the steeper line is strictly below the other.
fn first_point_below(steeper: Line, other: Line) -> i128 {
  proved require steeper.descent > other.descent and is_in_range(steeper) and is_in_range(other)
  claim never panics
  claim takes_over(steeper, other, result)

  (steeper.intercept - other.intercept).floor_div(steeper.descent - other.descent) + 1
}

spec fn takes_over(steeper: Line, other: Line, start: Int) -> Bool {
  every x: Int { (height(steeper, x) < height(other, x)) == (x >= start) }
}

spec fn are_from(pieces: [Piece], lines: [Line]) -> Bool {
  every piece in pieces {
    piece.index < lines.size and lines[piece.index] == piece.line
  }
}

// Each piece after `first` starts where it passes the one before, and after that one's start.
spec fn are_in_order(pieces: [Piece], first: Size) -> Bool {
  every at in first + 1..pieces.size {
    takes_over(pieces[at].line, pieces[at - 1].line, pieces[at].start)
      and pieces[at - 1].index < pieces[at].index
      and (at == first + 1 or pieces[at - 1].start < pieces[at].start)
  }
}

// Whether some piece is below this line at x, or ties with it and came no later.
spec fn is_beaten(line: Line, index: Int, pieces: [Piece], x: Int) -> Bool {
  any piece in pieces {
    height(piece.line, x) < height(line, x)
      or (height(piece.line, x) == height(line, x) and piece.index <= index)
  }
}

// Until the second piece starts, none of those up to `last` is below the first.
proof fn first_is_lowest(pieces: [Piece], first: Size, x: Int, last: Int) {
  require first <= last < pieces.size, are_in_order(pieces, first)
  require Int.min_value() <= x <= Int.max_value()
  require first + 1 == pieces.size or x < pieces[first + 1].start
  claim last == first or x < pieces[last].start
  claim every at in first..=last {
    height(pieces[first].line, x) <= height(pieces[at].line, x)
      and pieces[first].index <= pieces[at].index
  }

  if last > first { first_is_lowest(pieces, first, x, last - 1) }
}
