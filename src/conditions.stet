// The temperature and moisture of some grain.

// In whichever unit the farmer uses, since temperatures are only ever compared.
pub type Temperature = Decimal(4)

// Any number that's written as a percentage, whether or not grain could have that moisture.
pub type Percent = Decimal(4)

pub type Moisture = Percent where 0 <= it <= 100
pub const expected_moisture = "a moisture from 0 to 100"

pub data Conditions { temperature: Temperature, moisture: Moisture }

pub spec fn is_no_worse(mild: Conditions, harsh: Conditions) -> Bool {
  mild.temperature <= harsh.temperature and mild.moisture <= harsh.moisture
}

// The warmer temperature with the wetter moisture.
pub fn Conditions.worst_with(self, other: Conditions) -> Conditions {
  claim is_no_worse(self, result) and is_no_worse(other, result)
  claim result.temperature == @temperature or result.temperature == other.temperature
  claim result.moisture == @moisture or result.moisture == other.moisture

  Conditions {
    temperature: max(@temperature, other.temperature),
    moisture: max(@moisture, other.moisture),
  }
}
