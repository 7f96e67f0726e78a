#!/bin/sh
# Runs --stop on real threads, which run chains past the one that stops the run.
set -eu

# Its arguments are the chains that have to run, the limit, and the command without either option.
# Apart from one line, the report and the exit code have to be those for asking for those chains.
expect_stop() {
  chains=$1
  limit=$2
  shift 2
  { "$PROGRAM" "$@" --chains "$chains" || echo "exit code $?"; } > expected
  for threads in 1 2 3 256; do
    { "$PROGRAM" "$@" --stop --chains "$limit" --threads $threads || echo "exit code $?"; } > out
    grep -v '^Stopped early' out | diff expected -
    left=$(sed -n 's/^Stopped early, with \(.*\) chains* not run\.$/\1/p' out | tr -d ,)
    if [ "${left:-0}" != $((limit - chains)) ]; then
      echo "$*: expected $((limit - chains)) chains to be left, but got: $(cat out)"
      exit 1
    fi
  done
}

largest=9223372036854775807
rare=core=1,op=mul,a0=1,a2=0,a4=1,a6=0,a8=1,a10=0,a12=1,a14=0,b1=0,b3=1,b5=0,b7=1,b9=0,flip=0
tie="-f core=0,op=add,flip=0 -f core=2,op=add,flip=1"

for command in scan audit; do
  # A suspect after many rounds, in the last chain, and just past the limit.
  expect_stop 26353 $largest $command --steps 10 -f $rare
  expect_stop 26353 26353 $command --steps 10 -f $rare
  expect_stop 26352 26352 $command --steps 10 -f $rare

  # Ties before the first suspect, and nothing but ties.
  expect_stop 26353 $largest $command --cores 3 --steps 10 -f $rare $tie
  expect_stop 5003 5003 $command --cores 2 --steps 100 -f core=1,op=add,a0-3=1,flip=0

  # Every chain has suspects, and only the first chain's may show.
  expect_stop 1 $largest $command --cores 300 --plant 280 --seed 9 --steps 1000
done

# A tie cuts the first chain short at step 27, and the chains after it would take minutes.
early=core=2,op=mul,a2-4=1,a9-11=1,a14=1,a16-19=1,a21=1,a24=1,a27=1,a29-30=1,a32-34=1,a36-39=1
early=$early,a0-1=0,a5-8=0,a12-13=0,a15=0,a20=0,a22-23=0,a25-26=0,a28=0,a31=0,a35=0,flip=1
for threads in 1 2 3 256; do
  code=0
  timeout 20 "$PROGRAM" audit --stop --cores 3 --steps 10000000000 --threads $threads \
    -f core=0,op=mul,flip=0 -f $early > out || code=$?
  [ "$code" = 1 ] || { echo "on $threads threads: exit code $code: $(cat out)"; exit 1; }
done
