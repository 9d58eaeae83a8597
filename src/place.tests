import ./conditions { Temperature }
import ./life { whole_life }

const headings: List<Temperature> = [-5, 10, 15]

// A degree in a Temperature's units.
const degree = 10_000

test "a figure on a heading gives it all the weight" {
  for index, heading in headings { expect Place.among(headings, heading) == Place { index } }
}

test "a figure between two headings goes by their own spacing" {
  expect Place.among(headings, 0) == Place { index: 0, past: 5 * degree, span: 15 * degree }
  expect Place.among(headings, 14.9999)
    == Place { index: 1, past: 5 * degree - 1, span: 5 * degree }
}

test "a figure below the headings counts as the first" {
  expect Place.among(headings, -5.0001) == Place { index: 0 }
}

test "one more heading is imagined, a last step further on" {
  expect Place.among(headings, 15.0001) == Place { index: 2, past: 1, span: 5 * degree }
  expect Place.among(headings, each(20, 99)) == Place { index: 3 }
}

test "anything past a lone heading is off the table at once" {
  expect Place.among(headings[..1], -5) == Place { index: 0 }
  expect Place.among(headings[..1], -4.9999) == Place { index: 1 }
}

test "a mix is rounded up" {
  slow = whole_life / 1000
  expect Place { index: 0, past: 1, span: 4 }.mix(slow, slow + 8) == slow + 2
  expect Place { index: 0, past: 1, span: 4 }.mix(slow, slow + 9) == slow + 3
  expect Place { index: 0 }.mix(slow, whole_life) == slow
}

test "the widest headings that can be written don't overflow" {
  widest = [Temperature.units(Int.min_value()), Temperature.units(Int.max_value())]
  expect Place.among(widest, 0).mix(whole_life / 2, whole_life) == whole_life / 4 * 3 + 1
}
