# What the scripts in this folder share. Each one starts in an empty folder, with the built command
# in $PROGRAM.
project=$(dirname "$0")/..
drivers=$project/test/drivers

# Runs a command, saves what it prints in the files out and err, and checks its exit code.
expect_exit() {
  expected_code=$1
  shift
  code=0
  "$@" > out 2> err || code=$?
  if [ "$code" != "$expected_code" ]; then
    echo "$*: expected exit code $expected_code, but got $code: $(cat err)"
    exit 1
  fi
}

expect_text() {
  grep -qF -- "$2" "$1" || { echo "expected '$2' in $1, but got: $(cat "$1")"; exit 1; }
}

# Writes DRIVER.plain, which is that driver without the offer of batches.
without_batches() {
  printf '#!/bin/sh\nunset CORRUPT_BATCH\nexec ./%s\n' "$1" > "$1.plain"
  chmod +x "$1.plain"
}

# Skips the script if this program is missing.
need() {
  command -v "$1" > /dev/null && return
  echo "there's no $1" > "$SKIP_FILE"
  exit 0
}

# A script describes its file system with the functions below, and then runs `corrupt` on it.

# Takes the name of a Python file in drivers/, and its arguments.
use_python_driver() {
  need python3
  script=$drivers/$1
  shift
  printf '#!/bin/sh\nexec python3 -S -B "%s" %s\n' "$script" "$*" > python_driver
  chmod +x python_driver
  driver=./python_driver
}

# Has make start the Python driver, after any other commands that are given. If the driver exits with
# anything but 0, make exits with 2.
run_under_make() {
  need make
  printf 'driver:\n\t@%s exec ./python_driver\n' "$*" > Makefile
  driver=make

  # Under another make, this one would print its folder's name, and so break the protocol.
  unset MAKEFLAGS MAKELEVEL
}

# Takes the size of a block, the count of blocks, and any other settings, such as flat.
use_device() {
  device=$(printf 'block_size %s\nblocks %s\n' "$1" "$2"; shift 2; printf '%s\n' "$@")
}

# Takes the rest of the layout.
use_structures() { printf '%s\n' "$device" "$@" > my.layout; }

# Most drivers here take one byte of the device as a mode, which is 0 on a clean volume and otherwise
# says how to misbehave. This gives each of these modes a trial, and adds one that does nothing.
mode_at=0
use_modes() {
  use_structures "has knob at $mode_at" 'structure knob' "  0 u8 mode choice 0 $*"
}

# Runs the command on $driver, with that layout, and with my.recipes if there is one.
timeout=60s
corrupt() {
  [ ! -e my.recipes ] || set -- "$@" --recipes my.recipes
  "$PROGRAM" "$@" --driver "$driver" --layout my.layout --timeout $timeout
}

# Compares the listing in out with standard input, which has | for a tab.
expect_listing() { tr '|' '\t' | diff - out; }

# Takes each trial's symptoms, and compares them with the last column of the listing in out.
expect_symptoms() {
  cut -f 5 out > listed
  printf '%s\n' "$@" | diff - listed
}

# Takes a volume and each mode's symptoms, and prints what `run --list` should after `use_modes`.
listing_of_modes() (
  volume=$1 number=1
  shift
  for symptoms; do
    printf '%s:%s\tknob.mode\tnone\tanother choice\t%s\n' $volume $number $symptoms
    number=$((number + 1))
  done

  printf '%s:%s\tknob.mode\tnone\tan undefined choice\tharmless\n' $volume $number
)

expect_modes() { listing_of_modes "$@" | diff - out; }
