// Forecasts each layer, and judges the bin by the worst of them.
import ./layer { Layer, Policy }
import ./life { Life }
import ./wall_time { WallTime }

// `runs_out` is on the same scale as a WallTime, but a forecast can be past the calendar's end.
pub data Outlook { layer: Layer, life: Life, minutes_left: Size, runs_out: Int }

// A spent layer has already run out, and any other does so when its forecast ends.
pub spec fn Outlook.is_as_of(self, now: WallTime) -> Bool {
  if @life.is_spent() {
    @minutes_left == 0 and @runs_out <= now
  } else {
    @minutes_left > 0 and @runs_out == now + @minutes_left
  }
}

pub fn outlook(policy: Policy, take layer: Layer, now: WallTime) -> Outlook {
  require layer.latest().time.start <= now

  claim result.layer == old layer and result.life == result.layer.life_at(policy, now)
  claim result.minutes_left
    == result.life.minutes_left(policy.storage.safe_days(result.layer.latest().conditions))
  claim result.is_as_of(now)

  life = layer.life_at(policy, now)

  // If the latest reading is at the end of today, the rest of today is charged before it takes
  // over.
  latest = layer.latest()
  ahead = if latest.time.end() > now { layer.life_at(policy, latest.time.end()) } else { life }
  runs_out = layer.start()
    + ahead.minutes_lasted
    + ahead.minutes_left(policy.storage.safe_days(latest.conditions))
  minutes_left = if life.is_spent() { 0 } else { runs_out - now }
  Outlook { layer, life, minutes_left, runs_out }
}

pub type Outlooks = List<Outlook> where it.size > 0

// The layer that runs out first, or the first listed of those that tie.
pub fn worst(outlooks: Outlooks) -> read Outlook {
  claim outlooks.has(result)
  claim every other in outlooks { result.runs_out <= other.runs_out }

  outlooks.min_by(one => one.runs_out) else panic("a bin has a layer")
}
