// Small numbers make lines cross and tie often.
type Small = Int where 0 <= it <= 6
type Step = add(Small, Small) | move_right(Small)

test "it finds the line that a search of them all would" (steps: List<Step>) {
  var lines: List<Line> = [Line { intercept: 0, descent: 0 }], x = 0
  var envelope = Envelope.new(lines[0])
  for step in steps {
    match step {
      :add(higher, steeper) => {
        last = lines[lines.size - 1]
        line = Line {
          intercept: last.intercept + 8 * higher - 8,
          descent: last.descent + steeper + 1,
        }

        lines.push(line)
        envelope.add(line)
      }
      :move_right(distance) => {
        x += distance
        expect envelope.lowest_at(x) == lines.find_min_by(line => line.intercept - line.descent * x)
      }
    }
  }
}

test "the earlier of two lines wins where they cross" {
  var envelope = Envelope.new(Line { intercept: 0, descent: 0 })
  envelope.add(Line { intercept: 6, descent: 2 })
  expect envelope.lowest_at(3) == 0
  expect envelope.lowest_at(4) == 1
}
