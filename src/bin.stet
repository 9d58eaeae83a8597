// Forecasts each layer, and judges the bin by the worst of them.
import ./layer { Layer, cost_only_rises, interpolating_costs_no_more, the_latest_reading_holds }
import ./life { Life, whole_life }
import ./policy { Policy, interpolating_is_no_faster }
import ./wall_time { WallTime }

part proofs/bin

// `runs_out` is on the same scale as a WallTime, but a forecast can be past the calendar's end.
// `safe_minutes` is how long fresh grain would last at the latest reading.
pub data Outlook { layer: Layer, life: Life, minutes_left: Size, runs_out: Int, safe_minutes: Size }

// A spent layer has already run out, and any other does so when its forecast ends.
pub spec fn Outlook.is_as_of(self, now: WallTime) -> Bool {
  if @life.is_spent() {
    @minutes_left == 0 and @runs_out <= now
  } else {
    @minutes_left > 0 and @runs_out == now + @minutes_left
  }
}

// What a layer will have used by this minute. Its log is charged up to now, or to the end of today
// if that's where its latest reading is, and that reading holds from then on.
spec fn forecast_cost(policy: Policy, layer: Layer, now: WallTime, minute: Int) -> Int {
  horizon = max(now, layer.latest().time.end())
  layer.cost_until(policy, min(minute, horizon))
    + max(minute - horizon, 0) * policy.measured_rate(layer.latest().conditions)
}

// The life is what the log has cost, and it runs out, or ran out, in the minute before `runs_out`.
pub spec fn Outlook.is_charged_by(self, policy: Policy, now: WallTime) -> Bool {
  @layer.has_life(policy, @life, now)
    and forecast_cost(policy, @layer, now, @runs_out - 1) < whole_life
    and forecast_cost(policy, @layer, now, @runs_out) >= whole_life
}

pub fn outlook(policy: Policy, take layer: Layer, now: WallTime) -> Outlook {
  require layer.latest().time.start <= now

  claim result.layer == old layer and result.life == result.layer.life_at(policy, now)
  claim result.is_as_of(now)
  claim result.is_charged_by(policy, now)
  claim result.safe_minutes
    == Life.new().minutes_left(policy.measured_rate(result.layer.latest().conditions))

  life = layer.life_at(policy, now)

  // If the latest reading is at the end of today, the rest of today is charged before it takes
  // over.
  latest = layer.latest()
  ahead = if latest.time.end() > now { layer.life_at(policy, latest.time.end()) } else { life }
  pace = policy.measured_rate(latest.conditions)
  runs_out = layer.start() + ahead.minutes_lasted + ahead.minutes_left(pace)
  proof cost_only_rises(policy, layer, min(runs_out, now), now)
  proof cost_only_rises(policy, layer, now, max(runs_out - 1, now))
  proof cost_only_rises(policy, layer, now, max(latest.time.end(), now))
  minutes_left = if life.is_spent() { 0 } else { runs_out - now }
  Outlook { layer, life, minutes_left, runs_out, safe_minutes: Life.new().minutes_left(pace) }
}

pub type Outlooks = List<Outlook> where it.size > 0

// The layer that runs out first, or the first listed of those that tie.
pub fn worst(outlooks: Outlooks) -> read Outlook {
  claim outlooks.has(result)
  claim every other in outlooks { result.runs_out <= other.runs_out }

  outlooks.min_by(one => one.runs_out) else panic("a bin has a layer")
}

// With no new reading, the run-out date doesn't move overnight, or at all until there's a gap.
pub proof fn the_run_out_date_holds(policy: Policy, layer: Layer, then: WallTime, now: WallTime) {
  require layer.latest().time.start <= then <= now <= layer.latest().time.end() + policy.gap_limit

  claim outlook(policy, layer, then).runs_out == outlook(policy, layer, now).runs_out

  (first, second) = (outlook(policy, layer, then).runs_out, outlook(policy, layer, now).runs_out)
  if first < second { forecasts_agree(policy, layer, then, first, now, second - 1) }
  if second < first { forecasts_agree(policy, layer, now, second, then, first - 1) }
}

// It has used no more, and runs out no sooner.
pub spec fn Outlook.is_no_worse_than(self, other: Outlook) -> Bool {
  @life.used <= other.life.used
    and @minutes_left >= other.minutes_left
    and @runs_out >= other.runs_out
}

pub proof fn interpolating_takes_no_life(
  blended: Policy,
  one: Outlook,
  plain: Policy,
  other: Outlook,
  now: WallTime,
) {
  require blended.interpolates(plain) and one.layer == other.layer
  require one.is_charged_by(blended, now) and one.is_as_of(now)
  require other.is_charged_by(plain, now) and other.is_as_of(now)

  claim one.is_no_worse_than(other)

  interpolating_costs_no_more(blended, plain, one.layer, now)
  if one.runs_out < other.runs_out {
    interpolating_forecasts_no_more(
      blended,
      plain,
      one.layer,
      now,
      one.runs_out,
      other.runs_out - 1,
    )
  }
}
