import random
import ./farms { lookalike }

test "a lookalike has the same key" (name: Text, seed: u64) {
  var rng = random.new(seed)
  expect name_key(lookalike(edit rng, name)) == name_key(name)
}

test "an invisible character doesn't part a letter from its accent" {
  expect name_key("Co\u{34f}\u{302}te\u{200b}\u{301}") == name_key("côté")
}

test "a space counts, and an invisible character isn't one" {
  expect name_key(each("top1", "top\u{200b}1", "to p1", "top-1")) != name_key("top 1")
}

test "a name is blank just when its key is empty" (name: Text, seed: u64) {
  var rng = random.new(seed)
  written = lookalike(edit rng, each("", " ", name))
  expect is_blank(written) == name_key(written).is_empty()
}
