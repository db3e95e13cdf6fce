#!/bin/sh
# A driver says what it was given, and takes a known number of steps. Its trials are rewound, then
# forked, and then run without batches.
set -eu

. "$(dirname "$0")/common.sh"
need cc
cc -Wall -O2 -o witness "$drivers/witness.c" "$project/adapter/adapter.c"
without_batches witness

witness() {
  env STET_CORES=1 $settings "$PROGRAM" "$@" --driver "./$driver" --volume small --timeout 60s \
    --layout "$drivers/witness.layout"
}

# Each trial differs in exactly one field, and its checksums are as the listing says.
check_volumes() {
  settings=$1
  expect_exit 0 witness run --list
  [ "$(wc -l < out)" = 55 ]
  if awk -F '\t' '$5 != ($3 == "stale" ? "misreported" : "noticed")' out | grep .; then exit 1; fi
}

expect_only() {
  [ "$(cut -f 5 out | sort -u)" = "$1" ] || { echo "expected $1, with $settings"; exit 1; }
}

# Each trial may take its whole allowance, and not one step more.
check_steps() {
  for work in read write branch stray; do
    settings="$1 WITNESS_WORK=$work"
    if [ $work = stray ]; then code=1 usual=stray also=stray,; else code=0 usual=harmless also=; fi
    expect_exit $code witness run --list --field box.flags --steps $((clean_steps + 5))
    expect_only $usual
    expect_exit 1 witness run --list --field box.flags --steps $((clean_steps + 4))
    expect_only ${also}overrun
  done
}

# The command counts these itself. By default it allows ten times as many.
driver=witness.plain settings=
expect_exit 0 witness map
clean_steps=$(($(head -1 out | tr -d , | awk '{ print $6 }') / 10))

for way in 'witness' 'witness WITNESS_FORKS=1' 'witness.plain WITNESS_IS_PLAIN=1'; do
  set -- $way
  driver=$1
  check_volumes "${2:-}"
  check_steps "${2:-}"
done
