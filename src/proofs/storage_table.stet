// A lemma behind the claims in storage_table.stet and blend.stet.
part of storage_table

pub proof fn entries_fall(
  storage: StorageTable,
  row: Size,
  column: Size,
  warmer: Size,
  wetter: Size,
) {
  require row <= warmer and column <= wetter

  claim storage.entry(warmer, wetter) <= storage.entry(row, column)
  decreases warmer + wetter

  if row < warmer {
    entries_fall(storage, row, column, warmer - 1, wetter)
  } else if column < wetter {
    entries_fall(storage, row, column, warmer, wetter - 1)
  }
}
