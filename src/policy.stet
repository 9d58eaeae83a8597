// How fast grain uses up its life, while its readings are recent and while they aren't.
import ./blend
import ./conditions { Conditions, is_no_worse }
import ./life { Life, Rate, rate }
import ./storage_table {
  GapCharge, StorageTable, gaps_never_last_longer, worse_grain_never_lasts_longer,
}

// How time is charged. A reading is good for `gap_limit` minutes, and the rest of the wait for the
// next one is a gap. Grain between the entries is rounded up to one, unless they're interpolated.
pub data Policy { storage: StorageTable, gap_limit: Size, is_interpolated: Bool = false }

// The share of a life that a minute uses while its reading is still good.
//
// This, `gap_rate` and `gap_charge` each choose between blending and rounding up. Other modules'
// claims are written in terms of these three, and would still hold if one chose wrongly. That's why
// each has claims of its own, though they look like copies of its body.
pub fn Policy.measured_rate(self, conditions: Conditions) -> Rate {
  claim never panics
  claim if @is_interpolated { result == blend.measured_rate(@storage, conditions) }
  claim if not @is_interpolated { result == rate(@storage.rounded_up_days(conditions)) }

  if @is_interpolated { return blend.measured_rate(@storage, conditions) }
  rate(@storage.rounded_up_days(conditions))
}

pub fn Policy.gap_rate(self, conditions: Conditions) -> Rate {
  claim never panics
  claim if @is_interpolated { result == blend.gap_rate(@storage, conditions) }
  claim if not @is_interpolated { result == rate(@storage.gap_days(conditions)) }

  if @is_interpolated { return blend.gap_rate(@storage, conditions) }
  rate(@storage.gap_days(conditions))
}

// Says what `gap_rate` goes by, for a warning to name.
pub fn Policy.gap_charge(self, conditions: Conditions) -> GapCharge {
  claim if @is_interpolated { result == blend.gap_charge(@storage, conditions) }
  claim if not @is_interpolated { result == @storage.gap_charge(conditions) }

  if @is_interpolated { return blend.gap_charge(@storage, conditions) }
  @storage.gap_charge(conditions)
}

pub proof fn worse_grain_never_costs_less(policy: Policy, mild: Conditions, harsh: Conditions) {
  require is_no_worse(mild, harsh)

  claim policy.measured_rate(mild) <= policy.measured_rate(harsh)
  claim policy.gap_rate(mild) <= policy.gap_rate(harsh)

  blend.worse_grain_blends_faster(policy.storage, mild, harsh)
  worse_grain_never_lasts_longer(policy.storage, mild, harsh)
}

pub proof fn gaps_never_cost_less(policy: Policy, conditions: Conditions) {
  claim policy.measured_rate(conditions) <= policy.gap_rate(conditions)
  claim if policy.storage.falls_at_each_step()
      and policy.storage.rounded_up_days(conditions) > policy.storage.shortest_life() {
    policy.measured_rate(conditions) < policy.gap_rate(conditions)
  }

  blend.gaps_blend_faster(policy.storage, conditions)
  gaps_never_last_longer(policy.storage, conditions)
}

// Whatever it has used so far, warmer or wetter grain never lasts longer, in a gap or not.
pub proof fn worse_grain_never_gets_more_days(
  policy: Policy,
  life: Life,
  mild: Conditions,
  harsh: Conditions,
) {
  require is_no_worse(mild, harsh)

  claim life.minutes_left(policy.measured_rate(harsh))
    <= life.minutes_left(policy.measured_rate(mild))
  claim life.minutes_left(policy.gap_rate(harsh)) <= life.minutes_left(policy.gap_rate(mild))

  worse_grain_never_costs_less(policy, mild, harsh)
}

// Grain that's exactly on an entry gets exactly that entry's days, interpolated or not.
pub proof fn an_entry_gives_its_days(policy: Policy, row: Size, column: Size) {
  require row < policy.storage.temperatures.size and column < policy.storage.moistures.size

  claim policy.measured_rate(policy.storage.conditions_at(row, column))
    == rate(policy.storage.days[row][column])
  claim Life.new().minutes_left(policy.measured_rate(policy.storage.conditions_at(row, column)))
    == policy.storage.days[row][column].units * 24 * 60 / 10

  blend.an_entry_is_not_blended(policy.storage, row, column)
}

// The two differ only in that this one interpolates.
pub spec fn Policy.interpolates(self, plain: Policy) -> Bool {
  @is_interpolated
    and not plain.is_interpolated
    and @storage == plain.storage
    and @gap_limit == plain.gap_limit
}

pub proof fn interpolating_is_no_faster(blended: Policy, plain: Policy, conditions: Conditions) {
  require blended.interpolates(plain)

  claim blended.measured_rate(conditions) <= plain.measured_rate(conditions)
  claim blended.gap_rate(conditions) <= plain.gap_rate(conditions)

  blend.blending_is_no_faster_than_rounding_up(plain.storage, conditions)
}
