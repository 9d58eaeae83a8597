// Where a figure lies among the table's rows or columns, and how that weights the two around it.
import ./life { Rate }

part proofs/place

// The distance between two headings, in their smallest unit. It can be too large for an Int.
pub type Span = i128 where 1 <= it <= 0xffff_ffff_ffff_ffff

// The figure is `past / span` of the way from the heading at `index` to the next, so that's the
// next one's weight. An index that's one past the last heading stands for an imagined one.
pub data Place { index: Size, past: i128 = 0, span: Span = 1 } where 0 <= past < span

pub spec fn are_headings<T: Decimal>(headings: [T]) -> Bool {
  headings.size > 0 and every j in 0..headings.size {
    every i in 0..j { headings[i].units < headings[j].units }
  }
}

pub fn Place.among<T: Decimal>(headings: [T], figure: T) -> Place {
  proved require are_headings(headings)

  claim result.index <= headings.size

  // A figure on a heading gives it all the weight, and so does one that's below the first.
  claim every index, heading in headings {
    if figure.units == heading.units { result == (Place { index }) }
  }

  claim if figure.units < headings[0].units { result == (Place { index: 0 }) }

  // Between two headings, it goes by their own spacing.
  claim every i in 1..headings.size {
    (low, high) = (headings[i - 1].units, headings[i].units)
    if low < figure.units < high {
      result.index == i - 1 and result.past == figure.units - low and result.span == high - low
    }
  }

  // Past the last heading there's one more step, of the same size as the last, if there was one.
  claim if figure.units > headings[headings.size - 1].units {
    last = headings.size - 1
    beyond = figure.units - headings[last].units
    step = if last == 0 { 0 } else { headings[last].units - headings[last - 1].units }
    if beyond < step {
      result.index == last and result.past == beyond and result.span == step
    } else {
      result == (Place { index: headings.size })
    }
  }

  below = headings.find_last_where(heading => heading.units <= figure.units)
    else return Place { index: 0 }
  past = i128(figure.units) - headings[below].units
  if past == 0 { return Place { index: below } }
  if headings.size == 1 { return Place { index: 1 } }

  // The imagined heading is as far past the last as that is from the one before it.
  next = min(below + 1, headings.size - 1)
  span = i128(headings[next].units) - headings[next - 1].units
  if past < span { Place { index: below, past, span } } else { Place { index: headings.size } }
}

// The same weights, one heading further on.
pub fn Place.moved_on(self) -> Place {
  claim result.index - @index == 1 and result.past == @past and result.span == @span

  Place { ..self, index: @index + 1 }
}

pub spec fn Place.mixes_to(self, here: Int, next: Int, mixed: Int) -> Bool {
  (mixed - 1) * @span < here * (@span - @past) + next * @past <= mixed * @span
}

// Weights the rates at this place's heading and at the next by nearness, and rounds up.
pub fn Place.mix(self, here: Rate, next: Rate) -> Rate {
  claim never panics
  claim @mixes_to(here, next, result)
  claim min(here, next) <= result <= max(here, next)
  claim if @past == 0 { result == here }

  Int((here * (@span - @past) + next * @past + @span - 1) / @span)
}

// The last heading that has any weight.
pub spec fn Place.rounded_up(self) -> Int {
  if @past == 0 { @index } else { @index + 1 }
}

pub spec fn Place.is_no_further_than(self, other: Place) -> Bool {
  @index < other.index
    or (@index == other.index and (@past == 0 or (@span == other.span and @past <= other.past)))
}
