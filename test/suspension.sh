#!/bin/sh
# Time in which the command is suspended never makes a trial a hang.
set -eu

. "$(dirname "$0")/common.sh"
need python3
printf 'volume log\ncreate /LOG 10\n' > my.recipes

# A block doesn't fit in a pipe, so a pause may come while one is partly sent.
sed 's/^B, ROOM = 512/B, ROOM = 131072/' "$project/test/brake.py" > brake.py
printf '#!/bin/sh\nexec python3 -S brake.py\n' > brake
chmod +x brake
cat > brake.layout <<'END'
block_size 131072
blocks 8
flat
has knob at 100 + 4 * i for 200
structure knob
  0 u32 spare number
END

"$PROGRAM" run --list --driver ./brake --layout brake.layout --recipes my.recipes --timeout 1s > out &
command=$!
sleep 1
if kill -STOP $command 2> /dev/null; then
  sleep 1.5
  kill -CONT $command 2> /dev/null || true
fi

wait $command || { grep -v harmless out; exit 1; }
[ "$(grep -c 'harmless$' out)" = 400 ]

# That pause seldom comes at a bad moment, so pause.py chooses its own.
printf '#!/bin/sh\nexec python3 -S "%s"\n' "$project/test/pause.py" > pause
chmod +x pause

# Takes the exit code, the modes, and their symptoms. One core keeps the pauses apart.
expect_symptoms() {
  printf 'block_size 131072\nblocks 8\nflat\nhas knob at 0\n' > pause.layout
  printf 'structure knob\n  0 u8 mode choice 0 %s\n' "$2" >> pause.layout
  expect_exit $1 sh -c 'COMMAND=$$ STET_CORES=1 exec "$@"' - "$PROGRAM" run --list --halt 7 \
    --driver ./pause --layout pause.layout --recipes my.recipes --timeout 1s
  cut -f 5 out > listed
  printf '%s\n' $3 harmless | diff - listed
}

printf 'changes\nwrite /LOG 0 100000\n' >> my.recipes
expect_symptoms 0 '1 2 3 4 5 6' 'harmless harmless harmless harmless harmless noticed'
expect_symptoms 1 20 hang

# In a batch, a pause leaves the adapter waiting to send its results, which isn't a stall either.
need cc
cc -Wall -O2 -fsanitize-coverage=trace-pc -c "$project/example/flash.c"
cc -o flash flash.o "$project/adapter/adapter.c"
set -- "$PROGRAM" run --list --driver ./flash --layout "$project/example/flash.layout" --timeout 1s
expect_exit 1 "$@"
STET_CORES=1 "$@" > paused &
command=$!
sleep 0.1
kill -STOP $command
sleep 1.5
kill -CONT $command
wait $command || [ $? = 1 ]
diff out paused
