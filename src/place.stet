// Where a figure lies among the table's rows or columns, and how that weights the two around it.
import ./life { Rate }

// The distance between two headings, in their smallest unit. It can be too large for an Int.
pub type Span = i128 where 1 <= it <= 0xffff_ffff_ffff_ffff

// The figure is `past / span` of the way from the heading at `index` to the next, so that's the
// next one's weight. An index that's one past the last heading stands for an imagined one.
pub data Place { index: Size, past: i128 = 0, span: Span = 1 } where 0 <= past < span

// The headings have to rise.
pub fn Place.among<T: Decimal>(headings: [T], figure: T) -> Place {
  below = headings.find_last_where(heading => heading.units <= figure.units)
    else return Place { index: 0 }
  past = i128(figure.units) - headings[below].units
  if past == 0 { return Place { index: below } }
  if headings.size == 1 { return Place { index: 1 } }

  // The imagined heading is as far past the last as that is from the one before it.
  next = min(below + 1, headings.size - 1)
  span = i128(headings[next].units) - headings[next - 1].units
  if past < span { Place { index: below, past, span } } else { Place { index: headings.size } }
}

// The same weights, one heading further on.
pub fn Place.moved_on(self) -> Place { Place { ..self, index: @index + 1 } }

// Weights the rates at this place's heading and at the next by nearness, and rounds up.
pub fn Place.mix(self, here: Rate, next: Rate) -> Rate {
  Int((here * (@span - @past) + next * @past + @span - 1) / @span)
}
