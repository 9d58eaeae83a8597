// The lemmas behind the claims in blend.stet.
part of blend

proof fn headings_rise(storage: StorageTable) {
  claim are_headings(storage.temperatures) and are_headings<Percent>(storage.moistures)
}

// The last row and column that have any weight are those that are read without blending.
proof fn places_round_up(storage: StorageTable, conditions: Conditions) {
  claim if places(storage, conditions) returns (row, column) {
    storage.rounded_up_days(conditions) == storage.entry(row.rounded_up(), column.rounded_up())
      and storage.gap_days(conditions)
        == storage.entry(row.rounded_up() + 1, column.rounded_up() + 1)
  }

  headings_rise(storage)
}

proof fn entry_rates_rise(
  storage: StorageTable,
  row: Size,
  column: Size,
  warmer: Size,
  wetter: Size,
) {
  require row <= warmer and column <= wetter

  claim rate(storage.entry(row, column)) <= rate(storage.entry(warmer, wetter))

  entries_fall(storage, row, column, warmer, wetter)
}

proof fn rows_rise(storage: StorageTable, row: Size, warmer: Size, column: Place) {
  require row <= warmer and is_in_reach(storage, warmer, column.index)

  claim along_row(storage, row, column) <= along_row(storage, warmer, column)

  at = column.index
  entry_rates_rise(storage, row, at, warmer, at)
  entry_rates_rise(storage, row, at + 1, warmer, at + 1)
  faster_ends_mix_faster(
    column,
    rate(storage.entry(row, at)),
    rate(storage.entry(row, at + 1)),
    rate(storage.entry(warmer, at)),
    rate(storage.entry(warmer, at + 1)),
  )
}

proof fn columns_rise(storage: StorageTable, row: Size, column: Place, wetter: Place) {
  require column.is_no_further_than(wetter) and is_in_reach(storage, row, wetter.index)

  claim along_row(storage, row, column) <= along_row(storage, row, wetter)

  at = column.index
  entry_rates_rise(storage, row, at, row, at + 1)
  if at == wetter.index {
    // Between the same two columns, more of the weight is on the faster one.
    further_places_mix_faster(
      column,
      wetter,
      rate(storage.entry(row, at)),
      rate(storage.entry(row, at + 1)),
    )
  } else {
    entry_rates_rise(storage, row, at + 1, row, wetter.index)
    entry_rates_rise(storage, row, wetter.index, row, wetter.index + 1)
  }
}

proof fn blends_rise(
  storage: StorageTable,
  row: Place,
  column: Place,
  warmer: Place,
  wetter: Place,
) {
  require row.is_no_further_than(warmer) and column.is_no_further_than(wetter)
  require is_in_reach(storage, warmer.index + 1, wetter.index)

  claim blend(storage, row, column) <= blend(storage, warmer, wetter)

  // First the grain gets wetter.
  at = row.index
  (here, next) = (along_row(storage, at, wetter), along_row(storage, at + 1, wetter))
  columns_rise(storage, at, column, wetter)
  columns_rise(storage, at + 1, column, wetter)  // That speeds up both of the rows.
  faster_ends_mix_faster(
    row,
    along_row(storage, at, column),
    along_row(storage, at + 1, column),
    here,
    next,
  )

  // Then it gets warmer.
  rows_rise(storage, at, at + 1, wetter)
  if at == warmer.index {
    further_places_mix_faster(row, warmer, here, next)
  } else {
    rows_rise(storage, at + 1, warmer.index, wetter)
    rows_rise(storage, warmer.index, warmer.index + 1, wetter)
  }
}

proof fn rows_rise_at_each_step(storage: StorageTable, row: Size, column: Place) {
  require storage.falls_at_each_step() and is_in_reach(storage, row, column.index)
  require storage.entry(row, column.rounded_up()) > storage.shortest_life()

  claim along_row(storage, row, column) < along_row(storage, row + 1, column.moved_on())

  at = column.index
  shorter_lives_go_faster(storage.entry(row + 1, at + 1), storage.entry(row, at))
  faster_ends_mix_faster(
    column,
    rate(storage.entry(row, at)),
    rate(storage.entry(row, at + 1)),
    rate(storage.entry(row + 1, at + 1)),
    rate(storage.entry(row + 1, at + 2)),
  )
}

proof fn blends_rise_at_each_step(storage: StorageTable, row: Place, column: Place) {
  require storage.falls_at_each_step() and is_in_reach(storage, row.index + 2, column.index + 1)
  require storage.entry(row.rounded_up(), column.rounded_up()) > storage.shortest_life()

  claim blend(storage, row, column) < blend(storage, row.moved_on(), column.moved_on())

  (at, wetter) = (row.index, column.moved_on())
  rows_rise_at_each_step(storage, at, column)

  // The warmer row only matters if it has some weight.
  if row.past > 0 { rows_rise_at_each_step(storage, at + 1, column) }
  columns_rise(storage, at + 1, column, wetter)
  faster_ends_mix_faster(
    row,
    along_row(storage, at, column),
    along_row(storage, at + 1, column),
    along_row(storage, at + 1, wetter),
    along_row(storage, at + 2, wetter),
  )
}

// Mixing along two rows and then between them weights each entry by its row's and its column's.
proof fn weights_multiply(
  row: Place,
  column: Place,
  a: Int,
  b: Int,
  c: Int,
  d: Int,
  here: Int,
  next: Int,
  pace: Int,
) {
  require column.mixes_to(a, b, here)
    and column.mixes_to(c, d, next)
    and row.mixes_to(here, next, pace)

  claim (pace - 2) * row.span * column.span
    < weighted_sum(row, column, a, b, c, d)
    <= pace * row.span * column.span

  (cooler, warmer) = (row.span - row.past, row.past)
  (drier, wetter) = (column.span - column.past, column.past)
  (first, second) = (a * drier + b * wetter, c * drier + d * wetter)
  mul_monotonic(first, here * column.span, cooler)
  mul_monotonic(second, next * column.span, warmer)
}
