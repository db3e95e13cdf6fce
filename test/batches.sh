#!/bin/sh
# Whatever a driver does, its trials come out in a batch as they do with a new process for each.
set -eu

. "$(dirname "$0")/common.sh"
need cc
cp "$project/example/chain.layout" .
cc -Wall -c "$project/adapter/adapter.c"
cc -Wall -fsanitize-coverage=trace-pc -c "$drivers/habits.c"
cc -o habits habits.o adapter.o -lm
without_batches habits
ulimit -s 8192 2> /dev/null || true  # So that endless recursion ends in a crash.

# Takes a habit, and what the report has to say because of it.
compare() {
  export HABIT="$1"
  for list in --list ""; do
    for driver in habits.plain habits; do
      expect_exit 1 env STET_CORES=2 "$PROGRAM" run --driver ./$driver --layout chain.layout \
        --volume small --field header --field entry.first --steps 9000 --timeout "${3:-60s}" $list
      mv out $driver.out
    done

    diff habits.plain.out habits.out
  done

  expect_text habits.out "$2"
}

# The driver answers "no space left" to a mount if it finds a trace of another trial.
for habit in none share print allocate open scatter betray; do
  compare $habit 'trials did harm'
  [ "$(awk '$1 == "total" { print $(NF - 1) }' habits.out)" = . ]
done

compare exit 'mount: the driver exited with code 0'
compare abort 'mount: the driver was killed by signal 6'
compare recurse 'mount: the driver was killed by signal 11'
compare handle 'mount: the driver exited with code 11'
compare spin 'mount: stopped at the time limit' 2s
compare sleep 'mount: stopped at the time limit' 2s

# Damage in a file's blocks is first met in the middle of a read, or after a write, or never. The
# second `has` goes backward, so that a trial can't use the checkpoint of the one before.
cat > contents.layout <<'END'
block_size 1024
blocks 256
flat
has piece at i * block_size + 100 for 48
has piece at (47 - i) * block_size + 1023 for 48
structure piece
  0 u16 word magic
END

for driver in habits.plain habits; do
  expect_exit 1 env HABIT=none STET_CORES=1 "$PROGRAM" run --list --driver ./$driver \
    --layout contents.layout --volume fragmented --timeout 60s
  mv out $driver.out
done

diff habits.plain.out habits.out
