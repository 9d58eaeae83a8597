// Forecasts each layer, and judges the bin by the worst of them.
import ./layer { Layer, Policy }
import ./life { Life }
import ./wall_time { WallTime }

// `runs_out` is on the same scale as a WallTime, but a forecast can be past the calendar's end.
pub data Outlook { layer: Layer, life: Life, minutes_left: Size, runs_out: Int }

pub fn outlook(policy: Policy, take layer: Layer, now: WallTime) -> Outlook {
  require layer.latest().time <= now

  claim result.layer == old layer and result.life == result.layer.life_at(policy, now)
  claim result.minutes_left
    == result.life.minutes_left(policy.storage.safe_days(result.layer.latest().conditions))

  // A spent layer has already run out, and any other does so when its forecast ends.
  claim if result.life.is_spent() {
    result.runs_out <= now
  } else {
    result.runs_out == now + result.minutes_left
  }

  life = layer.life_at(policy, now)
  minutes_left = life.minutes_left(policy.storage.safe_days(layer.latest().conditions))
  runs_out = layer.start() + life.minutes_lasted + minutes_left
  Outlook { layer, life, minutes_left, runs_out }
}

pub type Outlooks = List<Outlook> where it.size > 0

// The layer that runs out first, or the first listed of those that tie.
pub fn worst(outlooks: Outlooks) -> read Outlook {
  claim outlooks.has(result)
  claim every other in outlooks { result.runs_out <= other.runs_out }

  outlooks.min_by(one => one.runs_out) else panic("a bin has a layer")
}

// Good layers never hide a bad one.
pub proof fn no_layer_is_worse_off_than_the_bin(outlooks: Outlooks, now: WallTime) {
  // This is what `outlook` claims of each.
  require every one in outlooks {
    (one.minutes_left == 0) == one.life.is_spent()
      and if one.life.is_spent() {
        one.runs_out <= now
      } else {
        one.runs_out == now + one.minutes_left
      }
  }

  claim every one in outlooks { worst(outlooks).minutes_left <= one.minutes_left }
  claim worst(outlooks).life.is_spent() == outlooks.any(one => one.life.is_spent())
}
