#!/bin/sh
# Runs audits on real threads and at full size, and replays the short tests that they print.
set -eu

. "$(dirname "$0")/helpers.sh"

# Each short test in the report has to blame its suspect. The arguments are the cores and faults.
expect_replays() {
  awk '/^Suspect: / { core = $3 } /^  short test / { print core, $3, $4 }' out > tests
  [ -s tests ] || { echo "expected a short test, but got: $(cat out)"; exit 1; }
  while read -r core operations; do
    code=0
    "$PROGRAM" replay "$@" $operations > replayed || code=$?
    if [ "$code" != 1 ] || ! grep -q "^Core $core gives" replayed; then
      echo "$operations should blame core $core, but got: $(cat replayed)"
      exit 1
    fi
  done < tests
}

# The default workload is 100 million operations, and the first fault spoils a twelfth of them.
few="-f core=0,op=add,flip=0 -f core=5,op=mul,a0-7=1,b8-15=0,flip=12"
few="$few -f core=5,op=copy,a50-63=1,flip=3,after=div"
expect_exit 1 audit $few
expect_text 'Found 2 suspects. The cores that won the votes give signature e4ad9e4261eeb4c1.'
expect_text 'outvoted     on 8,331,588 steps'
expect_text 'Fault 2 of core 5'
expect_replays $few

# Eight faults in one op strike in all of their 247 combinations.
crowd=$(for bit in 0 1 2 3 4 5 6 7; do echo "-f core=5,op=mul,a$((3 * bit))=1,flip=$bit"; done)
expect_exit 1 audit $crowd
[ "$(sed -n 's/^  wrong bits  *//p' out | sort | tr -d '\n')" = 01234567 ] \
  && ! grep -q unexplained out || { echo "expected eight faults, but got: $(cat out)"; exit 1; }
expect_same_on_any_threads 1 audit --chains 301 --steps 1000 $crowd

# These faults are rare, so errors and ties are scattered over the threads' shares.
rare="-f core=1,op=mul,a0=1,a2=0,a4=1,a6=0,a8=1,b1=0,b3=1,b5=0,flip=0"
rare="--cores 3 $rare -f core=2,op=mul,a1=1,a3=0,b0=0,b2=1,flip=7 -f core=2,op=or,a0-15=1,flip=1"
expect_same_on_any_threads 1 audit --chains 5003 --steps 600 $rare
expect_text 'no winner'
expect_text 'Suspect: core 1'
expect_text 'Fault 2 of core 2'
expect_replays $rare

# Many banks and suspects.
expect_same_on_any_threads 1 audit --cores 300 --plant 280 --seed 9 --chains 301 --steps 1000
expect_replays --cores 300 $(sed -n 's/^Planted //p' out)

# Many cores, many chains, and one long chain.
for size in "--cores 1000000 --chains 2 --steps 500" "--chains 10000000 --steps 2" \
  "--cores 3 --chains 1 --steps 30000000"; do
  expect_exit 1 audit $size -f core=2,op=sub,a0-1=1,b63=0,flip=40
  expect_text 'Found 1 suspect.'
  expect_text 'Fault 1 of core 2'
  expect_text 'trigger      a0-1=1,b63=0'
done
