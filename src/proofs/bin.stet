// The lemmas behind the claims in bin.stet.
part of bin

proof fn forecasts_agree(
  policy: Policy,
  layer: Layer,
  one: WallTime,
  sooner: Int,
  other: WallTime,
  later: Int,
) {
  require max(one, other) <= layer.latest().time.end() + policy.gap_limit and sooner <= later

  claim forecast_cost(policy, layer, one, sooner) <= forecast_cost(policy, layer, other, later)

  end = layer.latest().time.end()
  the_forecast_is_steady(policy, layer, one, sooner)
  the_forecast_is_steady(policy, layer, other, later)  // Neither report has a gap.
  cost_only_rises(policy, layer, min(sooner, end), min(later, end))
}

// If a report has no gap, when it's made doesn't change the forecast.
proof fn the_forecast_is_steady(policy: Policy, layer: Layer, now: WallTime, minute: Int) {
  require now <= layer.latest().time.end() + policy.gap_limit

  claim forecast_cost(policy, layer, now, minute)
    == layer.cost_until(policy, min(minute, layer.latest().time.end()))
      + max(minute - layer.latest().time.end(), 0) * policy.measured_rate(layer.latest().conditions)

  end = layer.latest().time.end()
  if minute > end and now > end {
    // The minutes up to the report cost the same as those after it.
    if minute <= now {
      the_latest_reading_holds(policy, layer, minute - end)
    } else {
      the_latest_reading_holds(policy, layer, now - end)
    }
  }
}

proof fn interpolating_forecasts_no_more(
  blended: Policy,
  plain: Policy,
  layer: Layer,
  now: WallTime,
  sooner: Int,
  later: Int,
) {
  require blended.interpolates(plain) and sooner <= later

  claim forecast_cost(blended, layer, now, sooner) <= forecast_cost(plain, layer, now, later)

  horizon = max(now, layer.latest().time.end())
  interpolating_costs_no_more(blended, plain, layer, min(sooner, horizon))
  cost_only_rises(plain, layer, min(sooner, horizon), min(later, horizon))
  interpolating_is_no_faster(blended, plain, layer.latest().conditions)
}
