#!/bin/sh
# A helper that a driver's script starts changes no verdict, causes no wait and doesn't outlive the
# driver, whichever pipes it holds and wherever it goes.
set -eu

. "$(dirname "$0")/common.sh"
need cc
need setsid
use_python_driver last_words.py
cp "$project/example/chain.layout" .
cc -Wall -fsanitize-coverage=trace-pc -c "$drivers/habits.c"
cc -o habits habits.o "$project/adapter/adapter.c" -lm

# One core runs one driver at a time, so each start can look for the helpers of those before it.
export STET_CORES=1
cat > find_helpers <<'END'
for pid in $(cat helpers); do
  if kill -0 $pid 2> /dev/null; then echo $pid >> survivors; fi
done
END

cat > helped <<'END'
#!/bin/sh
. ./find_helpers
exec 3<&0
eval "$HELPER"
exec $DRIVER 3<&-
END
chmod +x helped

# Runs the command without a helper, and then with each kind.
compare() {
  : > helpers
  expect_exit 1 env HELPER= "$PROGRAM" "$@" --driver ./helped --timeout ${limit}s
  mv out alone
  for start in '' setsid; do
    for pipes in '3<&-' '> /dev/null' ''; do
      : > helpers
      export HELPER="$start sleep 40 $pipes & echo \$! >> helpers"
      echo "$DRIVER, after $HELPER"
      began=$(date +%s)
      expect_exit 1 "$PROGRAM" "$@" --driver ./helped --timeout ${limit}s
      . ./find_helpers
      diff alone out
      [ $(($(date +%s) - began)) -lt 30 ] || { echo "it waited"; exit 1; }
      [ ! -e survivors ] || { echo "a helper outlived its driver"; exit 1; }
    done
  done
}

# Takes modes of last_words.py. The write doesn't fit in a pipe, and is sent just after mode 21 has
# ended.
compare_modes() {
  printf 'volume log\ncreate /LOG 10\nchanges\nwrite /LOG 0 300000\nremove /LOG\n' > my.recipes
  use_device 512 8 flat
  use_modes "$@"
  compare run --list --halt 1 --layout my.layout --recipes my.recipes
}

export DRIVER=./python_driver
limit=30
compare_modes 10 12 17 20 21
expect_modes log noticed crash noticed crash silent
compare replay log:5 --layout my.layout --recipes my.recipes

# These are in batches, but `betray` kills the adapter, and so leaves some trials to be run without.
export DRIVER=./habits
for habit in abort betray; do
  export HABIT=$habit
  compare run --list --layout chain.layout --volume small --field header
done

# A driver that lives and stalls has hung.
export DRIVER=./python_driver
limit=2
compare_modes 22
expect_modes log hang
