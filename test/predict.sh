#!/bin/sh
# Runs the built program's predictions on long logs of 12 probes: --try on 100,000 rows, and
# --suggest on $SUGGEST_ROWS. slow/suggest.sh makes that 100,000 too.
set -eu

cat > oven.json <<'END'
{"belt_cm_per_min": 60, "zones": [{"length_cm": 240, "set_c": 250}, {"length_cm": 100, "set_c": 40}]}
END
cat > solder.json <<'END'
{
  "melting_c": 217,
  "warming": {"max_c_per_s": 4, "span_s": 2},
  "soak": {"from_c": 150, "to_c": 200, "min_s": 40, "max_s": 120},
  "peak": {"min_c": 230, "max_c": 250},
  "molten": {"min_s": 45, "max_s": 90}
}
END

# Over 400 s, each probe follows the air with a lag of 71 to 82 s, and is molten for too long.
write_log() {
  LC_ALL=C awk -v rows="$1" 'BEGIN {
    step = 400 / rows
    printf "s"
    for (probe = 1; probe <= 12; probe++) { printf ",P%d", probe; degrees[probe] = 25 }
    for (row = 0; row < rows; row++) {
      time = row * step
      air = time < 240 ? 250 : time < 340 ? 40 : 25
      printf "\n%.3f", time
      for (probe = 1; probe <= 12; probe++) {
        printf ",%.3f", degrees[probe]
        degrees[probe] += (air - degrees[probe]) * step / (step + 70 + probe)
      }
    }
  }' > log.csv
}

# The measured board fails, whatever is predicted.
reflow() {
  code=0
  "$PROGRAM" log.csv --oven oven.json --solder solder.json "$@" || code=$?
  test "$code" -eq 1
}

# Trying the logged oven repeats the report.
write_log 100000
reflow > measured
reflow --try oven.json --out chart.svg > tried
{
  cat measured
  printf '\nPredicted for 60 cm/min, with the zones at 250, 40 °C:\nWOULD '
  cat measured
} | cmp - tried
test "$(tail -n 1 chart.svg)" = '</svg>'
test "$(wc -c < chart.svg)" -lt 800000

# --brief cuts the report and the prediction down to a line each, and saves the same chart.
reflow --brief --try oven.json --out brief.svg > brief
line="$(head -n 1 measured) $(grep '^Tightest: ' measured)"
printf '%s\nPredicted for 60 cm/min, with the zones at 250, 40 °C: WOULD %s\n' "$line" "$line" |
  cmp - brief
cmp chart.svg brief.svg

# Trying the suggested oven prints the same as the suggestion.
write_log "${SUGGEST_ROWS:-4000}"
reflow --suggest > suggested
grep -q '^WOULD PASS: All 12 usable probes' suggested
set -- $(sed -n 's|^Predicted for \(.*\) cm/min, with the zones at \(.*\), 40 °C:$|\1 \2|p' suggested)
sed "s/: 60,/: $1,/; s/: 250}/: $2}/" oven.json > chosen.json
reflow --try chosen.json | cmp - suggested
