// A measurement, its allowed range, and how close it is to leaving that range.
import ./units { Amount }

pub table Kind | title: Str     | unit: Str | places: Int {
  warming      | "warming rate" | "°C/s"    | 2
  soak         | "soak time"    | "s"       | 1
  peak         | "peak"         | "°C"      | 1
  molten       | "time molten"  | "s"       | 1
}

// Both ends are allowed. A range with no minimum is as wide as from zero to its maximum.
pub data Range { min: Amount?, max: Amount } where (min else 0) < max

pub fn Range.low(self) -> Amount { @min else 0 }

pub fn Range.has(self, value: Amount) -> Bool {
  value <= @max and not (@min is some(least) and value < least)
}

// `is_partial` says that the log missed some of the phase, so the true value may be higher.
pub data Measurement { kind: Kind, value: Amount, allowed: Range, is_partial: Bool = false }

pub fn Measurement.is_met(self) -> Bool { not @is_partial and @allowed.has(@value) }

pub type Side = minimum | maximum

// The limit that a measurement is nearest to, and how far inside it is. Outside, that's negative.
pub data Margin { side: Side, limit: Amount, room: Amount, width: Amount } where width > 0

pub fn Measurement.margin(self) -> Margin {
  claim (result.room >= 0) == @allowed.has(@value)
  claim result.room.units <= @allowed.max.units - @value.units
  claim if @allowed.min is some(least) { result.room.units <= @value.units - least.units }
  claim result.width.units == @allowed.max.units - @allowed.low().units
  claim match result.side {
    :minimum =>
      @allowed.min == result.limit and result.room.units == @value.units - result.limit.units
    :maximum =>
      @allowed.max == result.limit and result.room.units == result.limit.units - @value.units
  }

  width = @allowed.max - @allowed.low()
  below_max = @allowed.max - @value
  if @allowed.min is some(least) and @value - least < below_max {
    return Margin { side: :minimum, limit: least, room: @value - least, width }
  }

  Margin { side: :maximum, limit: @allowed.max, room: below_max, width }
}

// Seconds and degrees can't be compared, so margins are compared as shares of their ranges.
pub fn Margin.is_tighter_than(self, other: Margin) -> Bool {
  claim result == (@room.units * other.width.units < other.room.units * @width.units)

  i128(@room.units) * i128(other.width.units) < i128(other.room.units) * i128(@width.units)
}
