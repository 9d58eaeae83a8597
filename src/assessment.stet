// Puts together all that a report says: each layer's outlook, the bin's, and the warnings.
import ./bin { Outlook, Outlooks }
import ./layer { Policy }
import ./logbook { Logbook }
import ./wall_time { WallTime }
import ./warnings { Warning, points_out_gaps, points_out_rows }

// Only `assess` makes one, so a report can't be built from some other list of layers.
pub type Assessment {
  pub readonly now: WallTime,
  pub readonly outlooks: Outlooks,
  pub readonly warnings: List<Warning>,
}
  claim every one in @outlooks { one.is_as_of(@now) }

// Returns none if the logs have no readings up to that time.
pub fn assess(policy: Policy, book: Logbook, now: WallTime) -> Assessment? {
  claim (result is not none) == any _, entries in book.by_layer { entries.has_started(now) }

  // There's one outlook for each layer that has a row by then, and it's worked out from those rows.
  claim if result is some(found) {
    found.now == now
      and found.outlooks.size == book.by_layer.values().count(entries => entries.has_started(now))
      and every _, entries in book.by_layer {
        if entries.has_started(now) {
          any one in found.outlooks { entries.is_summed_up_by(one.layer, now) }
        }
      }
      and every one in found.outlooks {
        any _, entries in book.by_layer { entries.is_summed_up_by(one.layer, now) }
      }
  }

  claim if result is some(found) {
    every one in found.outlooks { one == bin.outlook(policy, one.layer, now) }
  }

  // The warnings go by the same table and gap limit as the charges.
  claim if result is some(found) {
    every one in found.outlooks {
      points_out_gaps(found.warnings, one.layer, policy.gap_limit, now)
    }
      and every _, entries in book.by_layer {
        points_out_rows(found.warnings, entries, policy.storage, now)
      }
  }

  layers = book.layers_at(now)
  Assessment {
    now,
    outlooks: try Outlooks.of(layers.map(layer => bin.outlook(policy, layer, now))),
    warnings: warnings.about_readings(book, policy.storage, now)
      + warnings.about_gaps(layers, policy.gap_limit, now),
  }
}

// The layer that the bin is judged by.
pub fn Assessment.worst(self) -> read Outlook {
  claim @outlooks.has(result)
  claim every one in @outlooks { result.runs_out <= one.runs_out }

  // Good layers never hide a bad one.
  claim every one in @outlooks { result.minutes_left <= one.minutes_left }
  claim result.life.is_spent() == @outlooks.any(one => one.life.is_spent())

  bin.worst(@outlooks)
}
