#!/bin/sh
# Time in which the command is suspended never makes a trial a hang.
set -eu

. "$(dirname "$0")/common.sh"
printf 'volume log\ncreate /LOG 10\n' > my.recipes

# A block doesn't fit in a pipe, so a pause may come while one is partly sent.
use_device 131072 8 flat
use_python_driver memory_driver.py
use_structures 'has knob at 100 + 4 * i for 200' 'structure knob' '  0 u32 spare number'

# The command is started directly, since its process's id is needed.
"$PROGRAM" run --list --driver $driver --layout my.layout --recipes my.recipes --timeout 1s > out &
command=$!
sleep 1
if kill -STOP $command 2> /dev/null; then
  sleep 1.5
  kill -CONT $command 2> /dev/null || true
fi

wait $command || { grep -v harmless out; exit 1; }
[ "$(grep -c 'harmless$' out)" = 400 ]

# That pause seldom comes at a bad moment, so this driver chooses its own. One core keeps the pauses
# apart.
use_python_driver suspension.py
let_driver_suspend() {
  sh -c 'COMMAND=$$ STET_CORES=1 exec "$@"' - "$PROGRAM" run --list --halt 7 \
    --driver $driver --layout my.layout --recipes my.recipes --timeout 1s
}

printf 'changes\nwrite /LOG 0 100000\n' >> my.recipes
use_modes 1 2 3 4 5 6
expect_exit 0 let_driver_suspend
expect_modes log harmless harmless harmless harmless harmless noticed
use_modes 20
expect_exit 1 let_driver_suspend
expect_modes log hang

# In a batch, a pause leaves the adapter waiting to send its results, which isn't a stall either.
need cc
cc -Wall -O2 -fsanitize-coverage=trace-pc -c "$project/example/flash.c"
cc -o flash flash.o "$project/adapter/adapter.c"
set -- "$PROGRAM" run --list --driver ./flash --layout "$project/example/flash.layout" --timeout 1s
expect_exit 1 "$@"
STET_CORES=1 "$@" > paused &
command=$!
sleep 0.1
kill -STOP $command
sleep 1.5
kill -CONT $command
wait $command || [ $? = 1 ]
diff out paused
