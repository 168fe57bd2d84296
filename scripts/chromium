#!/bin/sh
# Starts $REAL_CHROME with a profile in TMPDIR, which `stet test` clears when the script has ended.
# Chromium's helpers go on writing to a profile for a moment after it has stopped, so test/play.sh would
# otherwise sometimes fail, with ENOTEMPTY, as it removed its own.
for argument; do
  shift
  case $argument in --user-data-dir=*) argument=--user-data-dir=$(mktemp -d) ;; esac
  set -- "$@" "$argument"
done
exec "$REAL_CHROME" "$@"
