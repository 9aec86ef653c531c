// A solder's limits, as its JSON file gives them.
import json { Json }
import ./limits { Kind, Range }
import ./units { Amount, Celsius, Seconds, Span }

pub type Rate = Amount where 0 < it <= 100_000

pub data Solder {
  name: Text = "",
  melting_c: Celsius,
  warming: WarmingLimits,
  soak: SoakLimits,
  peak: PeakLimits,
  molten: MoltenLimits,
} where soak.to_c <= melting_c, "the soak has to end at or below melting_c"

pub data WarmingLimits { min_c_per_s: Rate?, max_c_per_s: Rate, span_s: Span }
  where min_c_per_s is not some(least) or least < max_c_per_s,
    "min_c_per_s has to be below max_c_per_s"

pub data SoakLimits { from_c: Celsius, to_c: Celsius, min_s: Seconds, max_s: Seconds }
  where from_c < to_c and min_s < max_s, "from_c has to be below to_c, and min_s below max_s"

pub data PeakLimits { min_c: Celsius, max_c: Celsius }
  where min_c < max_c, "min_c has to be below max_c"

pub data MoltenLimits { min_s: Seconds, max_s: Seconds }
  where min_s < max_s, "min_s has to be below max_s"

pub Solder is Json

pub fn Solder.allowed(self, kind: Kind) -> Range {
  claim if kind == :warming {
    result.max == @warming.max_c_per_s and (result.min is none) == (@warming.min_c_per_s is none)
  }

  claim if kind == :warming and @warming.min_c_per_s is some(least) { result.low() == least }
  claim if kind == :soak {
    result.min is not none and result.low() == @soak.min_s and result.max == @soak.max_s
  }

  claim if kind == :peak {
    result.min is not none and result.low() == @peak.min_c and result.max == @peak.max_c
  }

  claim if kind == :molten {
    result.min is not none and result.low() == @molten.min_s and result.max == @molten.max_s
  }

  match kind {
    :warming => Range { min: @warming.min_c_per_s, max: @warming.max_c_per_s }
    :soak => Range { min: @soak.min_s, max: @soak.max_s }
    :peak => Range { min: @peak.min_c, max: @peak.max_c }
    :molten => Range { min: @molten.min_s, max: @molten.max_s }
  }
}

// A name that isn't known is refused, since a misspelled limit would otherwise go unchecked.
pub fn parse(source: [u8]) -> Solder { json.decode_strict<Solder>(source) }
