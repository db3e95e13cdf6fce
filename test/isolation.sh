#!/bin/sh
# Wherever a trial writes, the other trials in its batch come out as they would without that.
set -eu

. "$(dirname "$0")/common.sh"
need cc
cp "$project/example/chain.layout" .
cc -Wall -c "$project/adapter/adapter.c"
cc -Wall -fsanitize-coverage=trace-pc -c "$drivers/stray.c"
cc -Wl,--wrap=mmap -o stray stray.o adapter.o

# Takes the field whose trials write, and then the driver's settings.
expect_no_trace() {
  writer=$1
  shift
  for writes in 0 1; do
    expect_exit 1 env STET_CORES=1 STRAY_WRITES=$writes "$@" "$PROGRAM" run --list \
      --driver ./stray --layout chain.layout --volume small --timeout 60s
    awk -v writer="$writer" '$2 != writer' out > others.$writes
  done

  [ "$(wc -l < others.0)" -gt 200 ]
  diff others.0 others.1 || { echo "a trial reached others, with $*"; exit 1; }
}

for distance in 24 2000 20000 90000; do
  expect_no_trace entry.size STRAY_PLACE=buffer STRAY_AT=$distance
done

# A trial is rewound, with or without a protection key, or else it's forked.
for way in STRAY_TAKES_KEYS=0 STRAY_TAKES_KEYS=1 STRAY_FORKS=1; do
  expect_no_trace entry.sum $way STRAY_PLACE=environment STRAY_AT=0
  for place in results tables unused; do
    for area in 0 1 2 3 4 5 6 7; do
      expect_no_trace entry.sum $way STRAY_PLACE=$place STRAY_AT=$area
    done
  done
done

# A trial isn't moved to a process of its own because of the pages that others have used.
for pages in 700 2000; do expect_no_trace entry.sum STRAY_PLACE=way STRAY_AT=$pages; done

# Those trials answer "damaged" only if they were rewound.
grep -q noticed others.0 || echo "no trial can be rewound on this system" > "$SKIP_FILE"
