// All that's known about a run, apart from its temperatures.
import ./ovens { Oven, Passage }
import ./solders { Rate, Solder }

pub data Setup { solder: Solder, oven: Oven, passage: Passage, leap_rate: Rate }
