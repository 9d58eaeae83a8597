// How fast grain uses up its life, while its readings are recent and while they aren't.
import ./conditions { Conditions, is_no_worse }
import ./life { Rate, rate, shorter_lives_go_faster }
import ./storage_table { StorageTable, gaps_never_last_longer, worse_grain_never_lasts_longer }

// How time is charged. A reading is good for `gap_limit` minutes, and the rest of the wait for the
// next one is a gap.
pub data Policy { storage: StorageTable, gap_limit: Size }

pub fn Policy.measured_rate(self, conditions: Conditions) -> Rate {
  rate(@storage.safe_days(conditions))
}

pub fn Policy.gap_rate(self, conditions: Conditions) -> Rate { rate(@storage.gap_days(conditions)) }

pub proof fn worse_grain_never_costs_less(policy: Policy, mild: Conditions, harsh: Conditions) {
  require is_no_worse(mild, harsh)

  claim policy.measured_rate(mild) <= policy.measured_rate(harsh)
  claim policy.gap_rate(mild) <= policy.gap_rate(harsh)

  worse_grain_never_lasts_longer(policy.storage, mild, harsh)
  shorter_lives_go_faster(policy.storage.safe_days(harsh), policy.storage.safe_days(mild))
  shorter_lives_go_faster(policy.storage.gap_days(harsh), policy.storage.gap_days(mild))
}

pub proof fn gaps_never_cost_less(policy: Policy, conditions: Conditions) {
  claim policy.measured_rate(conditions) <= policy.gap_rate(conditions)
  claim if policy.storage.falls_at_each_step()
      and policy.storage.safe_days(conditions) > policy.storage.shortest_life() {
    policy.measured_rate(conditions) < policy.gap_rate(conditions)
  }

  gaps_never_last_longer(policy.storage, conditions)
  shorter_lives_go_faster(policy.storage.gap_days(conditions), policy.storage.safe_days(conditions))
}
