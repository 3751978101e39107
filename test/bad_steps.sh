#!/bin/sh
# Writes programs that give calibration a bad step, since a test in Stet can't show that one
# doesn't compile.
set -eu
mkdir -p tmp
program=tmp/bad_steps.stet
trap 'rm -f $program' EXIT

# Runs a program whose step is the expression $1, and expects what it prints to match $2.
expect_step() {
  cat > $program <<END
import conformal { NumberExample, RangePredictor, read_step }

fn main() {
  held_out = [NumberExample { prediction: 30.0, outcome: 33.75 }]
  minutes = RangePredictor.calibrate(held_out, 0.5, step: $1)
  Console.print("{minutes.predict(45.5)}")
}
END
  printed=$(stet run $program 2>&1) || true
  if ! echo "$printed" | grep -q "$2"; then
    echo "step: $1 should give \"$2\", but gave: $printed"
    exit 1
  fi
}

expect_step 'read_step("1,000")' 'type-mismatch.*may be none'
