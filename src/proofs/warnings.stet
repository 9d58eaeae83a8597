// The lemmas about warnings that the claims in assessment.stet rest on.
part of warnings

pub proof fn other_warnings_hide_no_gap(
  others: [Warning],
  found: [Warning],
  layer: Layer,
  policy: Policy,
  now: WallTime,
) {
  require points_out_gaps(found, layer, policy, now)

  claim points_out_gaps(others + found, layer, policy, now)
}

pub proof fn gaps_span_unmeasured_time(
  found: [Warning],
  layer: Layer,
  policy: Policy,
  now: WallTime,
  minute: WallTime,
) {
  require points_out_gaps(found, layer, policy, now)
  require layer.readings.any(reading => reading.time.start <= minute) and minute < now
  require not layer.readings.any(reading => reading.time.is_recent_at(minute, policy.gap_limit))

  claim any warning in found { warning.says_unmeasured(layer.name, minute) }

  if layer.readings.find_last_where(reading => reading.time.start <= minute) is some(at) {
    prove minute - layer.readings[at].time.end() >= policy.gap_limit
    if at + 1 < layer.readings.size { prove layer.readings[at + 1].time.start > minute }
  }
}
