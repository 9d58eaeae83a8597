// The arithmetic of using up a storage life. It's all in whole numbers, so that a stretch costs the
// same however it's divided, and what has to be rounded is rounded against the grain.
import ./storage_table { SafeDays }

pub const whole_life = 1_000_000_000_000_000_000
pub const minutes_per_day = 24 * 60

// A share of a life, out of `whole_life`.
pub type Share = Int where 0 <= it <= whole_life

// The share that one minute uses. It's never less than for the longest entry that a table can have.
pub type Rate = Share where it >= whole_life / (100_000 * minutes_per_day)

pub fn in_minutes(days: SafeDays) -> Int { days.units * (minutes_per_day / 10) }

// The rate in conditions that allow this many days.
pub fn rate(days: SafeDays) -> Rate {
  // No minute is free.
  claim result > 0

  // It's the exact share, rounded up.
  claim (result - 1) * in_minutes(days) < whole_life <= result * in_minutes(days)

  whole_life.ceil_div(in_minutes(days))
}

// `minutes_lasted` stops counting when the life is spent, so it tells when that happened.
pub type Life { pub readonly used: Share, pub readonly minutes_lasted: Size }

pub fn Life.new() -> Life { Life { used: 0, minutes_lasted: 0 } }

pub fn Life.is_spent(self) -> Bool { @used == whole_life }

// How long the rest of this life lasts at this rate.
pub fn Life.minutes_left(self, pace: Rate) -> Size {
  claim (result == 0) == @is_spent()

  // The life runs out during the last of those minutes.
  claim @used + (result - 1) * pace < whole_life <= @used + result * pace

  (whole_life - @used).ceil_div(pace)
}

// The life after some more minutes at this rate.
pub fn Life.after(self, minutes: Size, pace: Rate) -> Life {
  claim result.used == min(@used + minutes * pace, whole_life)
  claim result.minutes_lasted == @minutes_lasted + min(minutes, @minutes_left(pace))

  // Life that's been used stays used, and any time at all costs something until it's spent.
  claim result.used >= @used
  claim if minutes > 0 { result.used > @used or result.is_spent() }

  left = @minutes_left(pace)
  if minutes >= left {
    return Life { used: whole_life, minutes_lasted: @minutes_lasted + left }
  }

  Life { used: @used + minutes * pace, minutes_lasted: @minutes_lasted + minutes }
}

pub proof fn shorter_lives_go_faster(shorter: SafeDays, longer: SafeDays) {
  require shorter <= longer

  claim rate(shorter) >= rate(longer)

  // Rounding can't make two different entries cost the same.
  claim if shorter < longer { rate(shorter) > rate(longer) }
}

// Rounding takes no minute from the table's days, and adds none.
pub proof fn fresh_grain_lasts_its_days(life: Life, days: SafeDays) {
  claim Life.new().minutes_left(rate(days)) == in_minutes(days)

  // No forecast is longer than the table allows for fresh grain.
  claim life.minutes_left(rate(days)) <= in_minutes(days)
}

// Ten days in conditions that allow forty use a quarter. This is worded without `rate` or
// `in_minutes`, so that a slip in one of those can't hide. Rounding adds under one unit a minute.
pub proof fn a_stretch_uses_its_share(life: Life, minutes: Size, days: SafeDays) {
  claim if life.after(minutes, rate(days)) returns after {
    allowed = days.units * 24 * 60 / 10
    spent = after.used - life.used
    (after.is_spent() or spent * allowed >= minutes * whole_life)
      and (spent - minutes) * allowed <= minutes * whole_life
  }
}
