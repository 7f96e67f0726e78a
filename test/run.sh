#!/bin/sh
# Tests the output and exit codes of the built program, $PROGRAM. It runs in an empty folder.
set -eu

# Runs the program, saves what it prints in the file out, and checks its exit code.
expect_exit() {
  expected_code=$1
  shift
  code=0
  "$PROGRAM" "$@" > out 2>&1 || code=$?
  if [ "$code" != "$expected_code" ]; then
    echo "$*: expected exit code $expected_code, but got $code: $(cat out)"
    exit 1
  fi
}

expect_text() {
  grep -qF -- "$1" out || { echo "expected '$1', but got: $(cat out)"; exit 1; }
}

field() { sed -n "s/^  $1  *//p" out; }

expect_exit 0 --help
expect_text usage

expect_exit 0 list --steps 5000
expect_text 80b09650de47e125

# The default workload is 100 million operations for each core. Tests in Stet run on one thread and
# one lane at a time, so only this shows that real threads and vectors give the same report.
faults="-f core=5,op=mul,a0-7=1,b8-15=0,flip=12 -f core=2,op=copy,a50-63=1,flip=3,after=div"
expect_exit 1 scan $faults
expect_text 'signature e4ad9e4261eeb4c1'
mv out expected
for threads in 1 2 3; do
  expect_exit 1 scan $faults --threads $threads
  diff expected out
done

# For each random fault, the finder has to name the planted core, op and bits, and its short test
# has to fail again on that core.
for seed in 1 2 3 4 5 6; do
  expect_exit 1 scan --plant 1 --seed $seed --chains 300
  fault=$(sed -n 's/^Planted --fault //p' out)
  core=$(sed -n 's/^Suspect: core //p' out)
  op=$(field operation | cut -d, -f1)
  after=$(field operation | sed -n 's/.*right after /,after=/p')
  found="core=$core,op=$op,$(field trigger),flip=$(field 'wrong bits')$after"
  [ "$found" = "$fault" ] || { echo "seed $seed: planted $fault, but found $found"; exit 1; }

  expect_exit 1 replay -f "$fault" $(field 'short test')
  expect_text "Core $core gives"
done
