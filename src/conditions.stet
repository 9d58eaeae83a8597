// The temperature and moisture of some grain.

// In whichever unit the farmer uses, since temperatures are only ever compared.
pub type Temperature = Decimal(4)
pub type Percent = Decimal(4)
pub type Moisture = Percent where 0 <= it <= 100

pub data Conditions { temperature: Temperature, moisture: Moisture }

pub spec fn is_no_worse(mild: Conditions, harsh: Conditions) -> Bool {
  mild.temperature <= harsh.temperature and mild.moisture <= harsh.moisture
}
