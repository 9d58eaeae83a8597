// The lemmas behind the claims in layer.stet.
part of layer

proof fn cost_grows(
  policy: Policy,
  shorter: Int,
  mild: Conditions,
  longer: Int,
  harsh: Conditions,
) {
  require 0 <= shorter <= longer and is_no_worse(mild, harsh)

  claim 0 <= stretch_cost(policy, shorter, mild) <= stretch_cost(policy, longer, harsh)

  worse_grain_never_lasts_longer(policy.storage, mild, harsh)
  shorter_lives_go_faster(policy.storage.safe_days(harsh), policy.storage.safe_days(mild))
  shorter_lives_go_faster(policy.storage.gap_days(harsh), policy.storage.gap_days(mild))
}

proof fn logged_cost_grows(policy: Policy, layer: Layer, fewer: Int, more: Int) {
  require 1 <= fewer <= more <= layer.readings.size

  claim logged_cost(policy, layer.readings, fewer) <= logged_cost(policy, layer.readings, more)
  decreases more

  if fewer < more { logged_cost_grows(policy, layer, fewer, more - 1) }
}

proof fn worse_readings_cost_no_less(policy: Policy, mild: Layer, harsh: Layer, count: Int) {
  require 1 <= count <= min(mild.readings.size, harsh.readings.size)
  require every i in 0..count { harsh.readings[i].covers(mild.readings[i]) }

  claim logged_cost(policy, mild.readings, count) <= logged_cost(policy, harsh.readings, count)
  decreases count

  if count > 1 {
    worse_readings_cost_no_less(policy, mild, harsh, count - 1)
    minutes = mild.readings[count - 1].time.start - mild.readings[count - 2].time.start
    cost_grows(
      policy,
      minutes,
      mild.readings[count - 2].conditions.worst_with(mild.readings[count - 1].conditions),
      minutes,
      harsh.readings[count - 2].conditions.worst_with(harsh.readings[count - 1].conditions),
    )
  }
}

proof fn cost_covers(policy: Policy, minutes: Size, charged: Conditions, actual: Conditions) {
  require is_no_worse(actual, charged)

  claim stretch_cost(policy, minutes, charged) >= minutes * rate(policy.storage.safe_days(actual))

  cost_grows(policy, minutes, actual, minutes, charged)
  gaps_never_last_longer(policy.storage, actual)
}
