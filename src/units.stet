// The quantities that the library works with. They're exact decimals, so a reading that's right on
// a limit always falls on the same side of it. The ranges are far beyond any real module, and are
// only there to keep the arithmetic from overflowing.

pub type AmpHours = Decimal(3)
pub type Milliohms = Decimal(4)
pub type Volts = Decimal(5)
pub type Celsius = Decimal(2)
pub type Ratio = Decimal(4)
pub type Percentage = Decimal(2)

// What a technician can enter.
pub type Capacity = AmpHours where 0 <= it <= 1_000_000
pub type Temperature = Celsius where -273.15 <= it <= 1000
pub type Factor = Ratio where 0 < it <= 1000

// No cell has zero resistance. A zero stands for a missing reading, and would pass every limit.
pub type Resistance = Milliohms where 0 < it <= 1_000_000

// A cell that has been driven into reverse reads below zero.
pub type Voltage = Volts where -1000 <= it <= 1000

// How far apart two readings may be.
pub type Percent = Percentage where 0 <= it <= 1_000_000
pub type ResistanceGap = Milliohms where 0 <= it <= 1_000_000
pub type VoltageGap = Volts where 0 <= it <= 1000

// A reading that has been multiplied by a Factor.
pub type CorrectedCapacity = AmpHours where 0 <= it <= 1_000_000_000
pub type CorrectedResistance = Milliohms where 0 <= it <= 1_000_000_000
