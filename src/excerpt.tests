import ./assessment { assess }
import ./logbook { Logbook }
import ./samples { day, sample_policy }

// The bin that has these rows, as of 1970-01-21.
fn bin_of(rows: Str) -> Assessment {
  var book = Logbook.new()
  book.add_file("time,layer,temperature,moisture\n{rows}")
  assess(sample_policy(), book, 20 * day) else panic("a layer has started")
}

fn rows_for(whole: Assessment, names: [Text]) -> List<Text>? {
  (try cut_down(whole, names)).outlooks.map(one => one.layer.name)
}

test "whole names choose the rows, in any case, order or number" {
  whole = bin_of("1970-01-20,top,40,14\n1970-01-20,top 2,40,14\n1970-01-20,Côté,40,14\n")
  expect rows_for(whole, []) == ["top", "top 2", "Côté"]
  expect rows_for(whole, ["CÔTÉ", "TOP", "top"]) == ["top", "Côté"]
  expect rows_for(whole, [" top 2 "]) == ["top 2"]
}

test "a layer that's first read after the report has a warning, but no row" {
  whole = bin_of("1970-01-20,floor,40,14\n1970-01-25,middle,40,14\n1970-01-25,top,40,14\n")
  shown = try cut_down(whole, ["top", "floor"])
  expect shown.outlooks.map(one => one.layer.name) == ["floor"]
  expect shown.warnings.map(warning => warning.layer) == ["top"]
  expect cut_down(whole, ["top", "middle"]) is none
}
