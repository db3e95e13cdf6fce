#!/bin/sh
# Each command that README.md shows after a $ prints the lines that follow it there.
set -eu

. "$(dirname "$0")/common.sh"

count=0 is_output=false
while IFS= read -r line; do
  case $line in
    '    $ tmp/corrupt '*)
      expect_exit 1 "$PROGRAM" ${line#*corrupt }
      count=$((count + 1)) is_output=true
      ;;
    '' | '    ...') ;;
    '    '*)
      if $is_output && ! grep -qxF -- "${line#    }" out; then echo "missing: $line"; exit 1; fi
      ;;
    *) is_output=false ;;
  esac
done < "$project/README.md"

[ $count -gt 0 ]
