#!/bin/sh
# A C driver that overflows its stack crashes in `run` and `replay`, in a batch or not.
set -eu

. "$(dirname "$0")/common.sh"
need cc
cc -Wall -o stack "$drivers/stack.c" "$project/adapter/adapter.c"
printf '#!/bin/sh\nulimit -s $STACK_LIMIT\nexec ./stack\n' > limited
chmod +x limited
without_batches limited

use_device 1024 256 flat
use_kind() { use_structures 'has header at 0' 'structure header' "  12 u8 units $*"; }

# Takes the limit in KiB, the unit in bytes, and each trial's symptom.
check_stack() {
  export STACK_LIMIT="$1" STACK_UNIT="$2"
  shift 2
  for driver in ./limited ./limited.plain; do
    echo "$driver, with $STACK_LIMIT KiB and units of $STACK_UNIT bytes"
    case $* in *crash*) harm=1 ;; *) harm=0 ;; esac
    expect_exit $harm corrupt run --volume small --list
    expect_symptoms "$@"

    number=0
    for symptom; do
      number=$((number + 1))
      [ $symptom = crash ] && harm=1 || harm=0
      expect_exit $harm corrupt replay small:$number
      [ $harm = 0 ] || expect_text out 'crash: mount: the driver was killed by signal 11'
    done
  done
}

# The trials take 255 units, and one.
use_kind count
check_stack 256 4096 crash harmless
check_stack 2048 4096 harmless harmless
check_stack 64 512 crash harmless

# Whatever the limit, and however much of it the environment takes, a trial crashes if it needs all
# that's left, and not if it leaves 16 KiB. The trials take one unit, and two.
use_kind choice 0 1
for padding in 0 40000; do
  PADDING=$(head -c $padding /dev/zero | tr '\0' x)
  export PADDING
  for room in 40 64 101 256 1000 4090 4200 8000; do
    limit=$((room + $(env | wc -c) / 1024))
    check_stack $limit $(((room - 16) * 1024)) harmless crash
    check_stack $limit $((room * 1024)) crash crash
  done
done

# A small stack doesn't slow a batch: trials that fit are rewound, if any are on this system.
driver=./limited
export STACK_SHOWS_WAY=1 STACK_UNIT=4096
for STACK_LIMIT in 8000 100; do corrupt run --volume small --list > way.$STACK_LIMIT; done
diff way.8000 way.100
grep -q noticed way.100 || echo "no trial can be rewound on this system" > "$SKIP_FILE"
