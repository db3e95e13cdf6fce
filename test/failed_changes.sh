#!/bin/sh
# Of several changes to one path, a failed one excuses only what no later success has settled.
set -eu

. "$(dirname "$0")/common.sh"
use_python_driver failed_changes.py
use_device 512 16 flat
use_modes 1 2 3 4 5 6 7 8 9 10 11

cat > my.recipes <<'END'
volume log
create /KEEP 40
create /LOG 10
create /CFG 30
changes
append /LOG 10 for 2
write /LOG 0 8 for 2
remove /CFG
create /CFG 5

volume swap
create /CFG 30
changes
create /TMP 10
append /TMP 10
remove /CFG
create /CFG 5
remove /TMP
END

silent=silent,spread
expect_exit 1 corrupt run --volume log --list
expect_modes log noticed noticed $silent $silent $silent noticed $silent $silent noticed $silent noticed

expect_exit 0 corrupt replay swap:9
diff - out <<'END'
trial     swap:9
field     knob.mode at block 0, byte 0
was       0
is        9 (another choice)
checksum  none

mount        ok: done
list /       ok: 1 name
size /CFG    ok: size 30
read /CFG    ok: 30 bytes
size /TMP    ok: no such file or folder
read /TMP    ok: no such file or folder
create /TMP  ok: done
write /TMP   ok: done
remove /CFG  ok: done
create /CFG  ok: done
remove /TMP  ERROR: the volume is damaged
unmount      ok: done
mount        ok: done
list /       ok after a failed change: 2 names
size /CFG    ok: size 5
read /CFG    ok: 5 bytes
size /TMP    ok after a failed change: size 20
read /TMP    ok after a failed change: 20 bytes
unmount      ok: done

damage reported: remove /TMP: error: the volume is damaged
END
