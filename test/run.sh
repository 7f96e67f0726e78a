#!/bin/sh
# Tests the output and exit codes of the built program, $PROGRAM. It runs in an empty folder.
set -eu

. "$(dirname "$0")/helpers.sh"

field() { sed -n "s/^  $1  *//p" out; }

expect_exit 0 --help
expect_text usage

expect_exit 0 list --steps 5000
expect_text 80b09650de47e125

# The default workload is 100 million operations for each core.
expect_same_on_any_threads 1 scan \
  -f core=5,op=mul,a0-7=1,b8-15=0,flip=12 -f core=2,op=copy,a50-63=1,flip=3,after=div
expect_text 'signature e4ad9e4261eeb4c1'

# These faults are rare, so blames and ties are scattered over the threads' shares.
rare="--chains 5003 --steps 600 -f core=1,op=mul,a0=1,a2=0,a4=1,a6=0,a8=1,b1=0,b3=1,b5=0,flip=0"
also_rare="-f core=2,op=add,a1=1,a3=0,a5=1,a7=0,a9=1,b0=0,b2=1,b4=0,b6=1,flip=7"
expect_same_on_any_threads 1 scan --cores 3 $rare $also_rare
expect_text 'no winner on 26 chains, first on chain 397.'
expect_text 'Suspect: core 1'
expect_text 'Suspect: core 2'

expect_same_on_any_threads 3 scan --cores 2 $rare
expect_text 'no winner on 476 chains, first on chain 1.'

# Many banks and suspects, whose witnesses have faults of their own.
expect_same_on_any_threads 1 scan --cores 300 --plant 280 --seed 9 --chains 301 --steps 1000

# Fewer chains than threads.
expect_same_on_any_threads 0 scan --chains 2 --steps 1000

# For each random fault, the finder has to name the planted core, op and bits, and its short test
# has to fail again on that core.
for seed in 1 2 3 4 5 6; do
  expect_exit 1 scan --plant 1 --seed $seed --chains 300
  fault=$(sed -n 's/^Planted --fault //p' out)
  core=$(sed -n 's/^Suspect: core //p' out)
  op=$(field operation | cut -d, -f1)
  after=$(field operation | sed -n 's/.*right after /,after=/p')
  found="core=$core,op=$op,$(field trigger),flip=$(field 'wrong bits')$after"
  [ "$found" = "$fault" ] || { echo "seed $seed: planted $fault, but found $found"; exit 1; }

  expect_exit 1 replay -f "$fault" $(field 'short test')
  expect_text "Core $core gives"
done

# A report that couldn't be written mustn't look like a finished one, whatever it would have said.
fault="-f core=1,op=add,flip=0"
for command in --help list "scan --chains 1" "scan --chains 1 $fault" "audit --chains 1 $fault" \
  "scan --chains 1 --cores 2 $fault" "audit --chains 1 --cores 2 $fault" "replay $fault add:1:1" \
  "scan --chains 1 --steps 9000 --cores 2000 --plant 900"; do
  for output in '> /dev/full' '>&-'; do
    code=0
    eval '"$PROGRAM" $command 2> out' "$output" || code=$?
    [ "$code" = 101 ] || { echo "$command $output: expected 101, but got $code"; exit 1; }
  done
done

# A closed pipe isn't lost output, even if its signal is ignored. Its only reader is closed first.
mkfifo pipe
exec 3<> pipe 4> pipe 3<&-
for action in - ''; do
  code=0
  (trap "$action" PIPE; exec "$PROGRAM" scan --chains 1 $fault >&4) || code=$?
  [ "$code" = 141 ] || { echo "a closed pipe: expected 141, but got $code"; exit 1; }
done
