// Puts together all that a report says: each layer's outlook, the bin's, and the warnings.
import ./bin { Outlook, Outlooks }
import ./history { new_rows_give_no_life_back }
import ./layer { Layer }
import ./logbook { Logbook }
import ./policy { Policy }
import ./wall_time { WallTime }
import ./warnings { Warning, gaps_span_unmeasured_time, points_out_gaps, points_out_rows }

part proofs/assessment

// Only `assess` makes one, so a report can't be built from some other list of layers.
pub type Assessment {
  pub readonly now: WallTime,
  pub readonly is_interpolated: Bool,
  pub readonly outlooks: Outlooks,
  pub readonly warnings: List<Warning>,
}
  claim every one in @outlooks { one.is_as_of(@now) }

// Returns none if the logs have no readings up to that time.
pub fn assess(policy: Policy, book: Logbook, now: WallTime) -> Assessment? {
  claim (result is not none) == any _, history in book.by_layer { history.has_started(now) }

  // There's one outlook for each layer that has a row by then, and it's worked out from those rows.
  claim if result is some(found) {
    found.now == now
      and found.is_interpolated == policy.is_interpolated
      and found.outlooks.size == book.by_layer.values().count(history => history.has_started(now))
      and every _, history in book.by_layer {
        if history.has_started(now) {
          any one in found.outlooks { history.is_summed_up_by(one.layer, now) }
        }
      }
      and every one in found.outlooks {
        any _, history in book.by_layer { history.is_summed_up_by(one.layer, now) }
      }
  }

  claim if result is some(found) {
    every one in found.outlooks { one == bin.outlook(policy, one.layer, now) }
      and every one in found.outlooks { one.is_charged_by(policy, now) }
  }

  // The layers and their order don't depend on how they're charged.
  claim if result is some(found) {
    found.outlooks.size == book.layers_at(now).size
      and every i, one in found.outlooks { one.layer == book.layers_at(now)[i] }
  }

  // The warnings go by the same table and gap limit as the charges.
  claim if result is some(found) {
    every one in found.outlooks { points_out_gaps(found.warnings, one.layer, policy, now) }
      and every _, history in book.by_layer {
        points_out_rows(found.warnings, history, policy.storage, now)
      }
  }

  layers = book.layers_at(now)
  outlooks = try Outlooks.of(layers.map(layer => bin.outlook(policy, layer, now)))
  about_readings = warnings.about_readings(book, policy.storage, now)
  about_gaps = warnings.about_gaps(layers, policy, now)
  prove every one in outlooks {
    points_out_gaps(about_readings + about_gaps, one.layer, policy, now)
  } by {
    warnings.other_warnings_hide_no_gap(about_readings, about_gaps, one.layer, policy, now)
  }

  Assessment {
    now,
    is_interpolated: policy.is_interpolated,
    outlooks,
    warnings: about_readings + about_gaps,
  }
}

// The layer that the bin is judged by.
pub fn Assessment.worst(self) -> read Outlook {
  claim @outlooks.has(result)
  claim every one in @outlooks { result.runs_out <= one.runs_out }

  // Good layers never hide a bad one.
  claim every one in @outlooks { result.minutes_left <= one.minutes_left }
  claim result.life.is_spent() == @outlooks.any(one => one.life.is_spent())

  bin.worst(@outlooks)
}

// Report on a bin, add rows to its logs, and report again later. No layer drops out of the report
// or gets any life back, and a bin that was spent still is.
pub proof fn no_later_report_gives_life_back(
  policy: Policy,
  old_book: Logbook,
  then: WallTime,
  new_book: Logbook,
  now: WallTime,
) {
  require then <= now
  require new_book.follows(old_book, then)

  claim if assess(policy, old_book, then) returns some(earlier)
      and assess(policy, new_book, now) returns next {
    next is some(later)
      and every was in earlier.outlooks {
        any one in later.outlooks {
          is_same_layer(old_book, was.layer, new_book, one.layer) and one.life.used >= was.life.used
        }
      }
      and (later.worst().life.is_spent() or not earlier.worst().life.is_spent())
  }

  if assess(policy, old_book, then) returns some(earlier)
      and assess(policy, new_book, now) returns some(later) {
    prove every was in earlier.outlooks {
      any one in later.outlooks {
        is_same_layer(old_book, was.layer, new_book, one.layer) and one.life.used >= was.life.used
      }
    } by {
      layer_carries_on(policy, old_book, was, then, new_book, later.outlooks, now)
    }
  }
}

// Report on the same logs with and without interpolating. The layers are the same, and none has
// used more or has fewer days left with it.
pub proof fn interpolating_shows_no_layer_worse(
  blended: Policy,
  plain: Policy,
  book: Logbook,
  now: WallTime,
) {
  require blended.interpolates(plain)

  claim if assess(plain, book, now) returns some(without)
      and assess(blended, book, now) returns outcome {
    outcome is some(found)
      and found.outlooks.size == without.outlooks.size
      and every i, one in found.outlooks {
        one.layer == without.outlooks[i].layer and one.is_no_worse_than(without.outlooks[i])
      }
  }

  if assess(plain, book, now) returns some(without)
      and assess(blended, book, now) returns some(found) {
    prove every i, one in found.outlooks {
      one.layer == without.outlooks[i].layer and one.is_no_worse_than(without.outlooks[i])
    } by {
      bin.interpolating_takes_no_life(blended, one, plain, without.outlooks[i], now)
    }
  }
}

// A name is shown as it was first spelled, which a new row can change, so this goes by its key.
spec fn is_same_layer(old_book: Logbook, earlier: Layer, new_book: Logbook, later: Layer) -> Bool {
  any key, old_history in old_book.by_layer {
    old_history.name == earlier.name
      and new_book.by_layer.get(key) is some(new_history)
      and new_history.name == later.name
  }
}

// Take any minute of a layer's life for which it has no recent row. A warning's dates include it.
pub proof fn unmeasured_time_is_pointed_out(
  policy: Policy,
  book: Logbook,
  now: WallTime,
  key: Text,
  minute: WallTime,
) {
  require book.by_layer.has(key) and book.by_layer[key].has_started(minute) and minute < now
  require not book.by_layer[key].rows.any(row => row.time.is_recent_at(minute, policy.gap_limit))

  claim if assess(policy, book, now) returns outcome {
    outcome is some(found)
      and any warning in found.warnings { warning.says_unmeasured(book.by_layer[key].name, minute) }
  }

  history = book.by_layer[key]
  if assess(policy, book, now) returns some(found)
      and found.outlooks.first_where(one => history.is_summed_up_by(one.layer, now)) is some(one) {
    gaps_span_unmeasured_time(found.warnings, one.layer, policy, now, minute)
  }
}
