// Helpers for the tests that give a bad table or a bad log to its reader.
import ./cells { BadInput }

// Returns the line and the message that `attempt` fails with, or else "accepted".
pub fn refusal_from<T: Owned>(attempt: fn() -> T fails BadInput) -> Text {
  _ = attempt() catch e { return "{e.line}: {e.message}" }
  "accepted"
}

// The text with one byte replaced, or cut short at that position if there's no byte.
pub fn damaged(text: Str, position: u16, byte: u8?) -> Text {
  var bytes = copy text.bytes
  index = Int(position) % bytes.size
  if byte is some(other) { bytes[index] = other } else { bytes.truncate(index) }
  bytes.utf8_lossy()
}
