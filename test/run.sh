#!/bin/sh
# Runs the built program, $PROGRAM, on a long log: 100,000 rows of 12 probes.
set -eu

cat > oven.json <<'END'
{"belt_cm_per_min": 60, "zones": [{"length_cm": 240, "set_c": 250}, {"length_cm": 100, "set_c": 40}]}
END
cat > solder.json <<'END'
{
  "melting_c": 217,
  "warming": {"max_c_per_s": 3, "span_s": 2},
  "soak": {"from_c": 150, "to_c": 200, "min_s": 40, "max_s": 120},
  "peak": {"min_c": 235, "max_c": 250},
  "molten": {"min_s": 45, "max_s": 90}
}
END

# Each probe warms and then cools at 1 °C/s. Probe 12 peaks at 246 °C.
LC_ALL=C awk 'BEGIN {
  printf "s"
  for (probe = 1; probe <= 12; probe++) printf ",P%d", probe
  for (row = 0; row < 100000; row++) {
    time = row * 0.004
    printf "\n%.3f", time
    for (probe = 1; probe <= 12; probe++)
      printf ",%.3f", 240 + probe / 2 - (time < 210 ? 210 - time : time - 210)
  }
}' > log.csv

"$PROGRAM" log.csv --oven oven.json --solder solder.json --out chart.svg > report
grep -q '^PASS: All 12 usable probes' report
grep -q '^P12  *1.00 °C/s  *50.0 s  *246.0 °C  *58.0 s$' report

# The chart is whole, and doesn't grow with the number of rows.
test "$(tail -n 1 chart.svg)" = '</svg>'
test "$(wc -c < chart.svg)" -lt 400000

# Each probe climbs by 11 °C a row to 99,000 °C and comes back down, five times over. A search for
# spikes only finds the tops, so it takes thousands of searches to find them all.
LC_ALL=C awk 'BEGIN {
  printf "s"
  for (probe = 1; probe <= 12; probe++) printf ",P%d", probe
  for (row = 0; row < 100000; row++) {
    step = row % 20000 - 10000
    height = 9000 - (step < 0 ? -step : step)
    printf "\n%.3f", row * 0.004
    for (probe = 1; probe <= 12; probe++) printf ",%d", 25 + (height > 0 ? 11 * height : 0)
  }
}' > wild.csv

code=0
timeout 30 "$PROGRAM" wild.csv --oven oven.json --solder solder.json > report || code=$?
test "$code" -eq 1
grep -q '^FAIL: No probe is usable' report
