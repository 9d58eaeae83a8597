// Generated rows for a crowded month. With so few days and layers, readings often share a time and
// layers often tie.
import ../model { LogRow, day }

pub type DayNumber = Int where 0 <= it <= 27

// The temperature and the moisture are steps, which fall below, on, between and above the entries.
pub type Step = Int where 0 <= it <= 6
pub data Visit { is_top: Bool, day: DayNumber, is_date_alone: Bool, warmth: Step, wetness: Step }

pub fn midnight(number: DayNumber) -> Int { (20_000 + number) * day }

pub fn Visit.row(self) -> LogRow {
  LogRow {
    layer: if @is_top { "top" } else { "floor" },
    minute: midnight(@day),
    is_date_alone: @is_date_alone,
    temperature: 300 + 100 * @warmth,
    moisture: 130 + 10 * @wetness,
  }
}

pub fn rows_of(visits: [Visit]) -> Text { visits.map(visit => visit.row().line()).join("") }
