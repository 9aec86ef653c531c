// An oven's zones and belt, and when a board passes through each zone.
import json { Json }
import ./traces { Spell }
import ./units { Amount, Celsius, Seconds, nearest }

pub type Positive = Amount where 0 < it <= 100_000
type Zones = List<Zone> where not it.is_empty(), "needs at least one zone"

pub data Zone { name: Text = "", length_cm: Positive, set_c: Celsius }
pub data Oven { name: Text = "", belt_cm_per_min: Positive, zones: Zones }

pub Oven is Json

pub fn parse(source: [u8]) -> Oven { json.decode_strict<Oven>(source) }

// Whether a run in this oven can be used to predict one in `other`.
pub fn Oven.is_comparable_to(self, other: Oven) -> Bool {
  @zones.map(zone => zone.length_cm) == other.zones.map(zone => zone.length_cm)
    and @belt_cm_per_min <= other.belt_cm_per_min * 2
    and other.belt_cm_per_min <= @belt_cm_per_min * 2
}

// The board's time in one zone.
pub data Visit { zone: Zone, spell: Spell }

// The zones in the order that the board meets them, on the log's clock.
pub type Passage = List<Visit> where it.size > 0

// Returns none if the board would still be inside after the longest time that a log can hold.
pub fn Oven.passage(self, entry: Seconds) -> Passage? {
  var visits = List<Visit>(), traveled: Amount = 0, start = entry
  for zone in @zones {
    // Each end comes from the whole distance so far, so that rounding doesn't build up.
    traveled += zone.length_cm
    end = try Seconds.of(
      entry + Amount.units(nearest(traveled.units * 60_000, @belt_cm_per_min.units))
    )
    visits.push(Visit { zone, spell: Spell { start, end } })
    start = end
  }

  visits
}

pub fn entry_time(passage: Passage) -> Seconds { passage[0].spell.start }

pub fn exit_time(passage: Passage) -> Seconds { passage[passage.size - 1].spell.end }

// Returns the position of the zone that the board is in, or none if it's outside the oven. A zone
// includes its start but not its end.
pub fn zone_at(passage: Passage, time: Seconds) -> Size? {
  passage.find_where(visit => visit.spell.start <= time < visit.spell.end)
}
