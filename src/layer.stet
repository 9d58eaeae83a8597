// Charges a layer of grain for each stretch of its log.
import ./conditions { Conditions, is_no_worse }
import ./life { Life, rate, shorter_lives_go_faster, whole_life }
import ./storage_table { StorageTable, gaps_never_last_longer, worse_grain_never_lasts_longer }
import ./wall_time { Stamp, WallTime }

part proofs/layer

pub data Reading { time: Stamp, conditions: Conditions }

// It's for the same minute as the other, and at least as warm and as wet.
pub spec fn Reading.covers(self, other: Reading) -> Bool {
  @time.start == other.time.start and is_no_worse(other.conditions, @conditions)
}

pub data Layer { name: Text, readings: List<Reading> }
  where readings.size > 0,
    every i in 1..readings.size { readings[i - 1].time.last() < readings[i].time.start }

// How time is charged. A reading is good for `gap_limit` minutes, and the rest of the wait for the
// next one is a gap.
pub data Policy { storage: StorageTable, gap_limit: Size }

pub fn Layer.start(self) -> WallTime {
  claim @readings.any(reading => reading.time.start == result)
  claim every reading in @readings { result <= reading.time.start }

  @readings[0].time.start
}

pub fn Layer.latest(self) -> Reading {
  claim @readings.has(result)
  claim every reading in @readings { reading.time.start <= result.time.start }

  @readings[@readings.size - 1]
}

// What a stretch with no reading inside it costs.
spec fn stretch_cost(policy: Policy, minutes: Int, conditions: Conditions) -> Int {
  min(minutes, policy.gap_limit) * rate(policy.storage.safe_days(conditions))
    + max(minutes - policy.gap_limit, 0) * rate(policy.storage.gap_days(conditions))
}

// What all the stretches between a layer's first `count` readings cost.
spec fn logged_cost(policy: Policy, readings: [Reading], count: Int) -> Int {
  if count < 2 or count > readings.size { return 0 }
  (from, to) = (readings[count - 2], readings[count - 1])
  logged_cost(policy, readings, count - 1) + stretch_cost(
    policy,
    to.time.start - from.time.start,
    from.conditions.worst_with(to.conditions),
  )
}

fn Policy.charge(self, life: Life, minutes: Size, conditions: Conditions) -> Life {
  claim result.used == min(life.used + stretch_cost(self, minutes, conditions), whole_life)
  claim result.minutes_lasted <= life.minutes_lasted + minutes
  claim result.is_spent() or result.minutes_lasted == life.minutes_lasted + minutes

  covered = min(minutes, @gap_limit)
  life
    .after(covered, @storage.safe_days(conditions))
    .after(minutes - covered, @storage.gap_days(conditions))
}

// Nobody knows when the grain changed between two readings, so the whole stretch is charged at the
// worst of both. The time since the latest reading is charged at that reading. A reading with a
// date alone is at the end of its day, so `now` can be partway through the stretch before it.
pub fn Layer.life_at(self, policy: Policy, now: Int) -> Life {
  require @latest().time.start <= now

  claim never panics
  claim result.used == min(
    logged_cost(policy, @readings, @readings.size)
      + stretch_cost(policy, now - @latest().time.start, @latest().conditions),
    whole_life,
  )

  var life = Life.new(), from: Int = @start(), before = @readings[0].conditions
  for reading in @readings {
    to = min(reading.time.end(), now)
    life = policy.charge(life, to - from, before.worst_with(reading.conditions))
    from = to
    before = reading.conditions
  }

  policy.charge(life, now - from, before)
}

// Take a layer at one time, and again later, with whatever readings came in meanwhile. An old
// reading may have got worse, by being merged with another for the same minute.
pub proof fn used_life_stays_used(
  policy: Policy,
  earlier: Layer,
  then: WallTime,
  later: Layer,
  now: WallTime,
) {
  require earlier.latest().time.start <= then <= now and later.latest().time.start <= now
  require later.readings.size >= earlier.readings.size
  require every i, reading in later.readings {
    if i < earlier.readings.size {
      reading.covers(earlier.readings[i])
    } else {
      reading.time.start >= then
    }
  }

  claim later.life_at(policy, now).used >= earlier.life_at(policy, then).used
  claim if earlier.life_at(policy, then).is_spent() { later.life_at(policy, now).is_spent() }

  count = earlier.readings.size
  worse_readings_cost_no_less(policy, earlier, later, count)
  (last, merged) = (earlier.latest(), later.readings[count - 1])
  if later.readings.size == count {
    cost_grows(
      policy,
      then - last.time.start,
      last.conditions,
      now - last.time.start,
      merged.conditions,
    )
  } else {
    next = later.readings[count]
    cost_grows(
      policy,
      then - last.time.start,
      last.conditions,
      next.time.start - last.time.start,
      merged.conditions.worst_with(next.conditions),
    )
    logged_cost_grows(policy, later, count + 1, later.readings.size)
  }
}

// If the grain was never warmer or wetter than the readings on either side of a stretch, gap or
// not, the stretch costs at least what the table says for the grain's true conditions.
pub proof fn no_stretch_is_undercharged(
  policy: Policy,
  life: Life,
  minutes: Size,
  charged: Conditions,
  actual: Conditions,
) {
  require is_no_worse(actual, charged)

  claim if policy.charge(life, minutes, charged) returns after {
    after.used >= min(life.used + minutes * rate(policy.storage.safe_days(actual)), whole_life)
  }

  cost_covers(policy, minutes, charged, actual)
}

// A wait that's over the gap limit costs more than the same time would if it had been measured.
pub proof fn a_gap_costs_extra(policy: Policy, life: Life, minutes: Size, conditions: Conditions) {
  require minutes > policy.gap_limit and policy.storage.falls_at_each_step()
  require policy.storage.safe_days(conditions) > policy.storage.shortest_life()

  claim if policy.charge(life, minutes, conditions) returns after {
    after.is_spent()
      or after.used > life.used + minutes * rate(policy.storage.safe_days(conditions))
  }

  gaps_never_last_longer(policy.storage, conditions)
  shorter_lives_go_faster(policy.storage.gap_days(conditions), policy.storage.safe_days(conditions))
}
