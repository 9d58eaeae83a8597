import ./samples { dated_layer_of, day, layer_of, sample_policy }

fn outlooks_on(day_number: Int, layers: [Layer]) -> Outlooks {
  layers.map(layer => outlook(sample_policy(), layer, day_number * day))
}

test "the forecast goes by the latest reading" {
  cooled = outlooks_on(10, [layer_of("top", [(0, 60, 16), (10, 40, 16)])])[0]
  expect cooled.minutes_left == 150 * day
  expect cooled.runs_out == 160 * day
}

test "a layer can run out later on the day of a cool reading that has a date alone" {
  cooled = dated_layer_of("top", [(0, 80, 18), (9, 40, 14)])
  at_noon = outlook(sample_policy(), cooled, 9 * day + 720)
  expect not at_noon.life.is_spent()
  expect at_noon.minutes_left == 720
  expect at_noon.runs_out == 10 * day
}

test "the worst layer is the first to run out, even if another has used more" {
  cooled = layer_of("cooled", [(0, 80, 16), (10, 40, 14)])
  heating = layer_of("heating", [(0, 40, 14), (9, 40, 14), (10, 80, 18)])
  outlooks = outlooks_on(10, [cooled, heating])
  expect outlooks[0].life.used > outlooks[1].life.used
  expect worst(outlooks).layer.name == "heating"
}

test "of two spent layers, the worst is the one that ran out sooner" {
  outlooks = outlooks_on(30, [layer_of("a", [(5, 80, 18)]), layer_of("b", [(2, 80, 18)])])
  expect worst(outlooks).layer.name == "b"
  expect worst(outlooks).runs_out == 12 * day
}

test "a tie goes to the first listed" {
  outlooks = outlooks_on(1, [layer_of("b", [(0, 60, 16)]), layer_of("a", [(0, 60, 16)])])
  expect worst(outlooks).layer.name == "b"
}
