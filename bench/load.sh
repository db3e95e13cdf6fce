#!/bin/sh
# Times the built program on its usual loads: sh bench/load.sh PROGRAM [SECONDS]
# Each load is repeated for at least that long. It needs cc and GNU time.
set -eu

program=$(realpath "$1")
seconds=${2:-2}
project=$(realpath "$(dirname "$0")/..")
folder=$(mktemp -d)
trap 'rm -r "$folder"' EXIT
cd "$folder"

for driver in chain flash; do
  cc -O2 -fsanitize-coverage=trace-pc -c "$project/example/$driver.c"
  cc -o $driver $driver.o "$project/adapter/adapter.c"
  cp "$project/example/$driver.layout" .
done
sed 's/ 256$/ 4096/' flash.layout > large.layout

measure() {
  name=$1
  shift
  start=$(date +%s%N)
  /usr/bin/time -o peak -f %M "$program" "$@" > /dev/null || [ $? = 1 ]
  runs=$((seconds * 1000000000 / ($(date +%s%N) - start) + 1))

  start=$(date +%s%N)
  for _ in $(seq $runs); do "$program" "$@" > /dev/null || [ $? = 1 ]; done
  micros=$((($(date +%s%N) - start) / runs / 1000))
  millis=$((micros / 1000)).$((micros % 1000 / 100))
  printf '%-9s %8s ms %7d KB\n' "$name" "$millis" "$(tail -1 peak)"
}

measure flash run --driver ./flash --layout flash.layout
measure chain run --driver ./chain --layout chain.layout
measure trusting run --demo trusting
measure careful run --demo careful
measure replay replay small:50000 --driver ./flash --layout large.layout
