#!/bin/sh
# Tries jot.py, a driver that fails or drops some of several changes to one path.
set -eu

. "$(dirname "$0")/common.sh"
need python3
cp "$project/test/jot.py" .
printf '#!/bin/sh\nexec python3 -S jot.py\n' > jot
chmod +x jot

cat > jot.layout <<'END'
block_size 512
blocks 16
flat
has knob at 0
structure knob
  0 u8 mode choice 0 1 2 3 4 5 6 7 8 9 10 11
END

cat > my.recipes <<'END'
volume log
create /KEEP 40
create /LOG 10
create /CFG 30
changes
append /LOG 10 for 2
write /LOG 0 8 for 2
remove /CFG
create /CFG 5

volume swap
create /CFG 30
changes
create /TMP 10
append /TMP 10
remove /CFG
create /CFG 5
remove /TMP
END

jot() { "$PROGRAM" "$@" --driver ./jot --layout jot.layout --recipes my.recipes --timeout 60s; }

# Each trial's number is its mode in jot.py.
expect_exit 1 jot run --volume log --list
tr '|' '\t' <<'END' | diff - out
log:1|knob.mode|none|another choice|noticed
log:2|knob.mode|none|another choice|noticed
log:3|knob.mode|none|another choice|silent,spread
log:4|knob.mode|none|another choice|silent,spread
log:5|knob.mode|none|another choice|silent,spread
log:6|knob.mode|none|another choice|noticed
log:7|knob.mode|none|another choice|silent,spread
log:8|knob.mode|none|another choice|silent,spread
log:9|knob.mode|none|another choice|noticed
log:10|knob.mode|none|another choice|silent,spread
log:11|knob.mode|none|another choice|noticed
log:12|knob.mode|none|an undefined choice|harmless
END

expect_exit 0 jot replay swap:9
diff - out <<'END'
trial     swap:9
field     knob.mode at block 0, byte 0
was       0
is        9 (another choice)
checksum  none

mount        ok: done
list /       ok: 1 name
size /CFG    ok: size 30
read /CFG    ok: 30 bytes
size /TMP    ok: no such file or folder
read /TMP    ok: no such file or folder
create /TMP  ok: done
write /TMP   ok: done
remove /CFG  ok: done
create /CFG  ok: done
remove /TMP  ERROR: the volume is damaged
unmount      ok: done
mount        ok: done
list /       ok after a failed change: 2 names
size /CFG    ok: size 5
read /CFG    ok: 5 bytes
size /TMP    ok after a failed change: size 20
read /TMP    ok after a failed change: 20 bytes
unmount      ok: done

damage reported: remove /TMP: error: the volume is damaged
END
