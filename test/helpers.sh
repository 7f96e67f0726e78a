# What the scripts share. It has no #! line, so it isn't run as a test.

# Runs the program, saves what it prints in the file out, and checks its exit code.
expect_exit() {
  expected_code=$1
  shift
  code=0
  "$PROGRAM" "$@" > out 2>&1 || code=$?
  if [ "$code" != "$expected_code" ]; then
    echo "$*: expected exit code $expected_code, but got $code: $(cat out)"
    exit 1
  fi
}

expect_text() {
  grep -qF -- "$1" out || { echo "expected '$1', but got: $(cat out)"; exit 1; }
}

# Tests in Stet run on one thread and one lane at a time, so only this shows that real threads and
# vectors give the same report. It takes the same arguments as expect_exit.
expect_same_on_any_threads() {
  expect_exit "$@"
  mv out expected
  for threads in 1 2 3; do
    expect_exit "$@" --threads $threads
    diff expected out
  done
}
