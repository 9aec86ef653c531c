import ./samples { oven_json }

test "a zone's length and the belt's speed give its times" {
  passage = parse(oven_json).passage(10) else panic("it's a short oven")
  expect passage[0].spell == Spell { start: 10, end: 44.286 }
  expect passage[6].spell == Spell { start: 215.714, end: 250 }
  expect exit_time(passage) == 327.143
}

test "an oven needs a moving belt, and zones with a length" {
  source = each(
    `{"belt_cm_per_min": 0, "zones": [{"length_cm": 40, "set_c": 150}]}`,
    `{"belt_cm_per_min": 70, "zones": [{"length_cm": -40, "set_c": 150}]}`,
    `{"belt_cm_per_min": 70, "zones": []}`,
  )

  expect parse(source) fails json.Error { .. }
}

test "a belt that would take years is refused" {
  oven = parse(`{"belt_cm_per_min": 0.001, "zones": [{"length_cm": 100000, "set_c": 150}]}`)
  expect oven.passage(0) is none
}

test "a zone includes its start but not its end" {
  passage = parse(oven_json).passage(10) else panic("it's a short oven")
  times: List<Seconds> = [9.999, 10, 44.285, 44.286, 327.142, 327.143]
  expect times.map(time => zone_at(passage, time)) == [none, 0, 0, 1, 8, none]
}

fn oven_of(belt: Positive, lengths: [Positive]) -> Oven {
  Oven { belt_cm_per_min: belt, zones: lengths.map(length_cm => Zone { length_cm, set_c: 150 }) }
}

test "ovens can be compared if their zones are as long, and a belt is at most twice the other" {
  logged = oven_of(70, [40, 50])
  expect logged.is_comparable_to(oven_of(each(35, 70, 140), [40, 50]))
  expect not logged.is_comparable_to(oven_of(each(34.999, 140.001), [40, 50]))
  expect not logged.is_comparable_to(oven_of(70, [50, 40]))
  expect not logged.is_comparable_to(oven_of(70, [40]))
  expect not logged.is_comparable_to(oven_of(70, [40, 50, 50]))
}
