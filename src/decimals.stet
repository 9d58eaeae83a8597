// Writes the farmer's own figures, for the report and for messages about the files.

// Leaves out trailing zeros, so that 15.5000 is "15.5".
pub fn number_text<T: Decimal>(number: T) -> Text { number.text().without_trailing_zeros() }
