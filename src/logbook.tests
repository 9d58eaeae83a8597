import ./samples { dated_layer_of, day, header }

// The layers that these logs give at the start of this day.
pub fn layers_on(day_number: Int, files: [Str]) -> List<Layer> {
  var book = Logbook.new()
  for text in files { book.add_file(text) }
  book.layers_at(day_number * day)
}

test "rows are put in order, by layer, across files" {
  newer = "{header}1970-01-03,top,50,15\n1970-01-02,floor,-4.5,14\n"
  older = "Moisture,Note,Layer,Time,Temperature\n16.5%,\"filled, at last\", TOP ,1970-01-01,60\n"
  expect layers_on(9, [newer, older]) == [
    dated_layer_of("top", [(0, 60, 16.5), (2, 50, 15)]),
    dated_layer_of("floor", [(1, -4.5, 14)]),
  ]
}
