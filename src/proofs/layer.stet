// The lemmas behind the claims in layer.stet.
part of layer

proof fn cost_grows(
  policy: Policy,
  shorter: Int,
  mild: Conditions,
  longer: Int,
  harsh: Conditions,
) {
  require 0 <= shorter <= longer and is_no_worse(mild, harsh)

  claim 0 <= stretch_cost(policy, shorter, mild) <= stretch_cost(policy, longer, harsh)

  worse_grain_never_costs_less(policy, mild, harsh)
}

pub proof fn times_rise(readings: [Reading]) {
  require every i in 1..readings.size { readings[i - 1].time.last() < readings[i].time.start }

  claim every j in 0..readings.size {
    every i in 0..j { readings[i].time.last() < readings[j].time.start }
  }
}

// The minutes at the start of a stretch cost what `charge` takes for them.
proof fn minutes_add_up(policy: Policy, layer: Layer, passed: Int, minutes: Int) {
  require 0 <= passed <= layer.readings.size and minutes >= 0
  require passed == layer.readings.size
    or layer.stretch_start(passed) + minutes <= layer.readings[passed].time.end()

  claim layer.cost_until(policy, layer.stretch_start(passed) + minutes)
    == layer.cost_until(policy, layer.stretch_start(passed))
      + stretch_cost(policy, minutes, layer.around(passed))
  decreases minutes

  if minutes > 0 {
    times_rise(layer.readings)
    prove layer.passed(layer.stretch_start(passed) + minutes - 1) == passed
    minutes_add_up(policy, layer, passed, minutes - 1)
  }
}

proof fn charging_keeps_up(policy: Policy, layer: Layer, passed: Int, life: Life, minutes: Size) {
  require 0 <= passed <= layer.readings.size
  require passed == layer.readings.size
    or layer.stretch_start(passed) + minutes <= layer.readings[passed].time.end()
  require layer.has_life(policy, life, layer.stretch_start(passed))

  claim if charge(policy, life, minutes, layer.around(passed)) returns after {
    layer.has_life(policy, after, layer.stretch_start(passed) + minutes)
  }

  minutes_add_up(policy, layer, passed, minutes)
  if charge(policy, life, minutes, layer.around(passed)) returns after
      and after.is_spent()
      and not life.is_spent() {
    lasted = after.minutes_lasted - life.minutes_lasted
    minutes_add_up(policy, layer, passed, lasted - 1)
    minutes_add_up(policy, layer, passed, lasted)
  }
}

// A minute that's been reported on is now in a stretch that began no later, and is no milder.
proof fn stretches_only_widen(earlier: Layer, later: Layer, then: WallTime, minute: Int) {
  require later.follows(earlier, then) and earlier.latest().time.start <= then
  require earlier.start() <= minute < then

  claim later.stretch_start(later.passed(minute)) <= earlier.stretch_start(earlier.passed(minute))
  claim is_no_worse(earlier.around(earlier.passed(minute)), later.around(later.passed(minute)))

  times_rise(earlier.readings)
  times_rise(later.readings)
}

proof fn the_past_costs_no_less(
  policy: Policy,
  earlier: Layer,
  later: Layer,
  then: WallTime,
  until: Int,
) {
  require later.follows(earlier, then) and earlier.latest().time.start <= then and until <= then

  claim earlier.cost_until(policy, until) <= later.cost_until(policy, until)
  decreases max(until - earlier.start(), 0)

  if until > earlier.start() {
    minute = until - 1
    the_past_costs_no_less(policy, earlier, later, then, minute)
    stretches_only_widen(earlier, later, then, minute)
    (mild, harsh) = (earlier.around(earlier.passed(minute)), later.around(later.passed(minute)))
    worse_grain_never_costs_less(policy, mild, harsh)
    gaps_never_cost_less(policy, harsh)
  }
}

proof fn cost_covers(policy: Policy, minutes: Size, charged: Conditions, actual: Conditions) {
  require is_no_worse(actual, charged)

  claim stretch_cost(policy, minutes, charged) >= minutes * policy.measured_rate(actual)

  cost_grows(policy, minutes, actual, minutes, charged)
  gaps_never_cost_less(policy, actual)
}
