# What the scripts in this folder share. Each one starts in an empty folder, with the built command
# in $PROGRAM.
project=$(dirname "$0")/..
drivers=$project/test/drivers

# Runs a command, saves what it prints in the files out and err, and checks its exit code.
expect_exit() {
  expected_code=$1
  shift
  code=0
  "$@" > out 2> err || code=$?
  if [ "$code" != "$expected_code" ]; then
    echo "$*: expected exit code $expected_code, but got $code: $(cat err)"
    exit 1
  fi
}

expect_text() {
  grep -qF -- "$2" "$1" || { echo "expected '$2' in $1, but got: $(cat "$1")"; exit 1; }
}

# Writes DRIVER.plain, which is that driver without the offer of batches.
without_batches() {
  printf '#!/bin/sh\nunset CORRUPT_BATCH\nexec ./%s\n' "$1" > "$1.plain"
  chmod +x "$1.plain"
}

# Skips the script if this program is missing.
need() {
  command -v "$1" > /dev/null && return
  echo "there's no $1" > "$SKIP_FILE"
  exit 0
}
