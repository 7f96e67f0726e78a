#!/bin/sh
# Stretches a scan in each direction: many cores, many chains, and one long chain.
set -eu

# Scans with one rare fault in the given core, and checks that it's shrunk to the right test.
expect_found() {
  core=$1
  shift
  code=0
  "$PROGRAM" scan -f "core=$core,op=sub,$trigger,flip=40" "$@" > out || code=$?
  if [ "$code" != 1 ] || ! grep -qx "Suspect: core $core" out \
    || ! grep -qx "  trigger  *$trigger" out; then
    echo "scan $*: exit code $code: $(cat out)"
    exit 1
  fi
}

trigger=a0-1=1,b63=0
expect_found 999999 --cores 1000000 --chains 2 --steps 500

trigger=a0-9=1,b60-63=0
expect_found 7 --chains 10000000 --steps 2
expect_found 2 --cores 3 --chains 1 --steps 30000000
