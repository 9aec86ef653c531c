import ./samples { solder_json }

test "each measurement gets its own range" {
  solder = parse(solder_json)
  expect solder.allowed(:warming) == Range { min: none, max: 3 }
  expect solder.allowed(:soak) == Range { min: 60, max: 120 }
  expect solder.allowed(:peak) == Range { min: 235, max: 250 }
  expect solder.allowed(:molten) == Range { min: 45, max: 90 }
}

test "the warming rate may have a minimum" {
  solder = parse(solder_json.replace(`"span_s"`, `"min_c_per_s": 0.5, "span_s"`))
  expect solder.allowed(:warming) == Range { min: 0.5, max: 3 }
}

test "limits that make no sense are refused" {
  (good, bad) = each(
    (`"span_s": 2`, `"span_s": 0`),
    (`"span_s": 2`, `"span_s": 2, "min_c_per_s": 3`),
    (`"span_s": 2`, `"span_s": 2, "min_c_per_sec": 1`),
    (`"to_c": 200`, `"to_c": 220`),
    (`"to_c": 200`, `"to_c": 150`),
    (`"min_s": 60`, `"min_s": 120`),
    (`"min_c": 235`, `"min_c": 255`),
    (`"min_s": 45`, `"min_s": 91`),
    (`"melting_c": 217,`, ""),
  )

  expect parse(solder_json.replace(good, bad)) fails json.Error { .. }
}
