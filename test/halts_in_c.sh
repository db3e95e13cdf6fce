#!/bin/sh
# A C driver's halt is judged alike by `run` and `replay`, in a batch or not.
set -eu

. "$(dirname "$0")/common.sh"
need cc
cc -Wall -o halt "$drivers/halt.c" "$project/adapter/adapter.c"
without_batches halt

cat > halt.layout <<'END'
block_size 1024
blocks 256
flat
has knob at 256 * block_size - 1
structure knob
  0 u8 mode choice 0 1 2 3 4 5 6
END

halt() { "$PROGRAM" "$@" --driver ./$driver --layout halt.layout --timeout 60s; }

# Takes how the driver ends, the options, and the symptoms of each mode in halt.c.
expect_symptoms() {
  export HALT_BY="$1"
  options=$2
  shift 2
  for driver in halt halt.plain; do
    expect_exit 1 halt run --volume small --list $options
    cut -f 5 out > listed
    printf '%s\n' "$@" harmless | diff - listed

    number=0
    for symptoms; do
      number=$((number + 1))
      [ $symptoms = noticed ] && harm=0 || harm=1
      expect_exit $harm halt replay small:$number $options
      sed -n -e 's/^damage reported: .*/noticed/p' -e 's/^crash: .*/crash/p' \
        -e 's/^silent corruption: .*/silent/p' -e 's/^access beyond .*/stray/p' out > replayed
      echo $symptoms | tr , '\n' | diff - replayed
    done
  done
}

halts='noticed noticed crash crash silent stray'
expect_symptoms assert '--halt 134' $halts
expect_symptoms exit '--halt 134' $halts
expect_symptoms kill '--halt 137' $halts
expect_symptoms fault '--halt 139' $halts

crashes='crash crash crash crash silent,crash stray,crash'
expect_symptoms assert '' $crashes
expect_symptoms assert '--halt 6' $crashes
expect_symptoms exit '--halt 6' $crashes
expect_symptoms fault '--halt 134' $crashes

driver=halt
export HALT_BY=assert
expect_exit 0 halt replay small:1 --halt 134
expect_text out 'damage reported: mount: the driver was killed by signal 6'
expect_exit 0 halt map --halt 134
