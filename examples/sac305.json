{
  "name": "SAC305",
  "melting_c": 217,
  "warming": { "max_c_per_s": 3, "span_s": 2 },
  "soak": { "from_c": 150, "to_c": 200, "min_s": 60, "max_s": 120 },
  "peak": { "min_c": 235, "max_c": 250 },
  "molten": { "min_s": 45, "max_s": 90 }
}
