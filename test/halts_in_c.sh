#!/bin/sh
# A C driver's halt is judged alike by `run` and `replay`, in a batch or not.
set -eu

. "$(dirname "$0")/common.sh"
need cc
cc -Wall -o halt "$drivers/halt.c" "$project/adapter/adapter.c"
without_batches halt

use_device 1024 256 flat
mode_at='256 * block_size - 1'
use_modes 1 2 3 4 5 6

# Takes how the driver ends, the options, and the symptoms of each mode in halt.c.
check_ending() {
  export HALT_BY="$1"
  options=$2
  shift 2
  for driver in ./halt ./halt.plain; do
    expect_exit 1 corrupt run --volume small --list $options
    expect_modes small "$@"

    number=0
    for symptoms; do
      number=$((number + 1))
      [ $symptoms = noticed ] && harm=0 || harm=1
      expect_exit $harm corrupt replay small:$number $options
      sed -n -e 's/^damage reported: .*/noticed/p' -e 's/^crash: .*/crash/p' \
        -e 's/^silent corruption: .*/silent/p' -e 's/^access beyond .*/stray/p' out > replayed
      echo $symptoms | tr , '\n' | diff - replayed
    done
  done
}

halts='noticed noticed crash crash silent stray'
check_ending assert '--halt 134' $halts
check_ending exit '--halt 134' $halts
check_ending kill '--halt 137' $halts
check_ending fault '--halt 139' $halts

crashes='crash crash crash crash silent,crash stray,crash'
check_ending assert '' $crashes
check_ending assert '--halt 6' $crashes
check_ending exit '--halt 6' $crashes
check_ending fault '--halt 134' $crashes

driver=./halt
export HALT_BY=assert
expect_exit 0 corrupt replay small:1 --halt 134
expect_text out 'damage reported: mount: the driver was killed by signal 6'
expect_exit 0 corrupt map --halt 134
