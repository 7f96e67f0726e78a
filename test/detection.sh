#!/bin/sh
# A fault with no trigger spoils every chain that has its op, whichever bits it flips. So each of
# these cores has to lose on the same number of chains, or some of its errors hid each other. That
# may be rare, so this takes millions of chains, and short ones, where no third error gives it away.
set -eu

for op in add sub mul mulh div and or xor rotl copy copylo copyrev; do
  "$PROGRAM" scan --chains 10000000 --steps 16 -f "core=5,op=$op,flip=0" \
    -f "core=6,op=$op,flip=0-63" -f "core=7,op=$op,flip=7-19,flip=33,flip=50-52" > out || true
  grep outvoted out > losses || true
  if [ "$(wc -l < losses)" != 3 ] || [ "$(sort -u losses | wc -l)" != 1 ]; then
    echo "$op: three cores should lose equally often, but got:" $(cat losses)
    exit 1
  fi
done
