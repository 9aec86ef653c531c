#!/bin/sh
# Runs test/predict.sh with --suggest on 100,000 rows, which takes about two minutes of CPU time.
# Run `stet build` first.
set -eu

top=$(cd "$(dirname "$0")/.." && pwd)
scratch=$(mktemp -d)
trap 'rm -r "$scratch"' EXIT
cd "$scratch"
PROGRAM="$top/tmp/main" SUGGEST_ROWS=100000 sh "$top/test/predict.sh"
echo passed
