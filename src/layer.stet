// Charges a layer of grain for each stretch of its log.
import ./conditions { Conditions, is_no_worse }
import ./life { Life, whole_life }
import ./policy {
  Policy, gaps_never_cost_less, interpolating_is_no_faster, worse_grain_never_costs_less,
}
import ./wall_time { Stamp, WallTime }

part proofs/layer

pub data Reading { time: Stamp, conditions: Conditions }

// It stands for all of the other's time, and is at least as warm and as wet.
pub spec fn Reading.covers(self, other: Reading) -> Bool {
  @time.takes_in(other.time) and is_no_worse(other.conditions, @conditions)
}

pub data Layer { name: Text, readings: List<Reading> }
  where readings.size > 0,
    every i in 1..readings.size { readings[i - 1].time.last() < readings[i].time.start }

pub fn Layer.start(self) -> WallTime {
  claim @readings.any(reading => reading.time.start == result)
  claim every reading in @readings { result <= reading.time.start }

  @readings[0].time.start
}

pub fn Layer.latest(self) -> Reading {
  claim @readings.has(result)
  claim every reading in @readings { reading.time.start <= result.time.start }

  @readings[@readings.size - 1]
}

// What a stretch with no reading inside it costs.
spec fn stretch_cost(policy: Policy, minutes: Int, conditions: Conditions) -> Int {
  min(minutes, policy.gap_limit) * policy.measured_rate(conditions)
    + max(minutes - policy.gap_limit, 0) * policy.gap_rate(conditions)
}

// How many of the readings have been passed by this minute.
spec fn Layer.passed(self, minute: Int) -> Int {
  @readings.find_where(reading => reading.time.end() > minute) else @readings.size
}

// When the stretch that follows this many readings begins.
spec fn Layer.stretch_start(self, passed: Int) -> Int {
  if 1 <= passed <= @readings.size { @readings[passed - 1].time.end() } else { @start() }
}

// The worst of the readings on either side of that stretch.
spec fn Layer.around(self, passed: Int) -> Conditions {
  last = @readings.size - 1
  @readings[(passed - 1).clamp(0, last)].conditions.worst_with(
    @readings[passed.clamp(0, last)].conditions
  )
}

spec fn Layer.minute_cost(self, policy: Policy, minute: Int) -> Int {
  passed = @passed(minute)
  if minute - @stretch_start(passed) < policy.gap_limit {
    policy.measured_rate(@around(passed))
  } else {
    policy.gap_rate(@around(passed))
  }
}

// What all the minutes of the layer's life before this one cost.
pub spec fn Layer.cost_until(self, policy: Policy, minute: Int) -> Int {
  decreases max(minute - @start(), 0)

  if minute <= @start() { return 0 }
  @cost_until(policy, minute - 1) + @minute_cost(policy, minute - 1)
}

// This is the layer's life at that time. If it's spent, it lasted until the minute that spent it.
pub spec fn Layer.has_life(self, policy: Policy, life: Life, now: Int) -> Bool {
  end = @start() + life.minutes_lasted
  life.used == min(@cost_until(policy, now), whole_life)
    and if life.is_spent() {
      end <= now and @cost_until(policy, end - 1) < whole_life <= @cost_until(policy, end)
    } else {
      end == now
    }
}

fn charge(policy: Policy, life: Life, minutes: Size, conditions: Conditions) -> Life {
  claim result.used == min(life.used + stretch_cost(policy, minutes, conditions), whole_life)
  claim result.minutes_lasted <= life.minutes_lasted + minutes
  claim result.is_spent() or result.minutes_lasted == life.minutes_lasted + minutes
  claim if life.is_spent() { result == life }
  claim if result.is_spent() and not life.is_spent() {
    lasted = result.minutes_lasted - life.minutes_lasted
    lasted > 0
      and life.used + stretch_cost(policy, lasted - 1, conditions) < whole_life
      and life.used + stretch_cost(policy, lasted, conditions) >= whole_life
  }

  covered = min(minutes, policy.gap_limit)
  life
    .after(covered, policy.measured_rate(conditions))
    .after(minutes - covered, policy.gap_rate(conditions))
}

// Nobody knows when the grain changed between two readings, so the whole stretch is charged at the
// worst of both. The time since the latest reading is charged at that reading. A reading with a
// date alone is at the end of its day, so `now` can be partway through the stretch before it.
pub fn Layer.life_at(self, policy: Policy, now: Int) -> Life {
  require @latest().time.start <= now <= wall_time.calendar_end

  claim never panics
  claim terminates
  claim @has_life(policy, result, now)

  var life = Life.new(), from: Int = @start(), before = @readings[0].conditions
  for at, reading in @readings {
    invariant from == min(@stretch_start(at), now) and @has_life(policy, life, from)
    invariant before == @readings[max(at - 1, 0)].conditions

    to = min(reading.time.end(), now)
    proof charging_keeps_up(policy, self, at, life, to - from)
    life = charge(policy, life, to - from, before.worst_with(reading.conditions))
    from = to
    before = reading.conditions
  }

  proof if from < now {
    charging_keeps_up(policy, self, @readings.size, life, now - from)
  }

  charge(policy, life, now - from, before)
}

// These readings cover the earlier ones, and any that's new isn't over before `then`. So an old
// reading may have got worse, or become part of one for the whole of that day.
pub spec fn Layer.follows(self, earlier: Layer, then: WallTime) -> Bool {
  every was in earlier.readings {
    any reading in @readings { reading.covers(was) }
  }
    and every reading in @readings {
      reading.time.last() >= then or any was in earlier.readings { was.time == reading.time }
    }
}

// Take a layer at one time, and again later, with whatever readings came in meanwhile.
pub proof fn used_life_stays_used(
  policy: Policy,
  earlier: Layer,
  then: WallTime,
  later: Layer,
  now: WallTime,
) {
  require earlier.latest().time.start <= then <= now and later.latest().time.start <= now
  require later.follows(earlier, then)

  claim later.cost_until(policy, now) >= earlier.cost_until(policy, then)
  claim later.life_at(policy, now).used >= earlier.life_at(policy, then).used
  claim if earlier.life_at(policy, then).is_spent() { later.life_at(policy, now).is_spent() }

  the_past_costs_no_less(policy, earlier, later, then, then)
  cost_only_rises(policy, later, then, now)  // The time since then only adds to that.
}

pub proof fn cost_only_rises(policy: Policy, layer: Layer, sooner: Int, later: Int) {
  require sooner <= later

  claim 0 <= layer.cost_until(policy, sooner) <= layer.cost_until(policy, later)
  decreases max(later - layer.start(), 0)

  if later > layer.start() {
    cost_only_rises(policy, layer, min(sooner, later - 1), later - 1)
  }
}

pub proof fn interpolating_costs_no_more(blended: Policy, plain: Policy, layer: Layer, until: Int) {
  require blended.interpolates(plain)

  claim layer.cost_until(blended, until) <= layer.cost_until(plain, until)
  decreases max(until - layer.start(), 0)

  if until > layer.start() {
    interpolating_costs_no_more(blended, plain, layer, until - 1)
    interpolating_is_no_faster(blended, plain, layer.around(layer.passed(until - 1)))
  }
}

// From the latest reading up to the gap limit, each minute costs what the table says for that
// reading.
pub proof fn the_latest_reading_holds(policy: Policy, layer: Layer, minutes: Int) {
  require 0 <= minutes <= policy.gap_limit

  claim layer.cost_until(policy, layer.latest().time.end() + minutes)
    == layer.cost_until(policy, layer.latest().time.end())
      + minutes * policy.measured_rate(layer.latest().conditions)

  minutes_add_up(policy, layer, layer.readings.size, minutes)
}

// If the grain was never warmer or wetter than the readings on either side of a stretch, gap or
// not, the stretch costs at least what the table says for the grain's true conditions.
pub proof fn no_stretch_is_undercharged(
  policy: Policy,
  life: Life,
  minutes: Size,
  charged: Conditions,
  actual: Conditions,
) {
  require is_no_worse(actual, charged)

  claim if charge(policy, life, minutes, charged) returns after {
    after.used >= min(life.used + minutes * policy.measured_rate(actual), whole_life)
  }

  cost_covers(policy, minutes, charged, actual)
}

// A wait that's over the gap limit costs more than the same time would if it had been measured.
pub proof fn a_gap_costs_extra(policy: Policy, life: Life, minutes: Size, conditions: Conditions) {
  require minutes > policy.gap_limit and policy.storage.falls_at_each_step()
  require policy.storage.rounded_up_days(conditions) > policy.storage.shortest_life()

  claim if charge(policy, life, minutes, conditions) returns after {
    after.is_spent() or after.used > life.used + minutes * policy.measured_rate(conditions)
  }

  gaps_never_cost_less(policy, conditions)
}
