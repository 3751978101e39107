#!/bin/sh
# However a bad step is made, it never gets a range. This writes programs as a user would, since a
# test in Stet can't show that one doesn't compile.
set -eu
mkdir -p tmp
program=tmp/bad_steps.stet
trap 'rm -f $program' EXIT
status=0

# Runs a program whose step is the expression $1, and expects what it prints to match $2.
expect_step() {
  cat > $program <<END
import conformal { Millionths, NumberExample, RangePredictor, Step, read_step }

fn computed(text: Str) -> Millionths { Millionths.read(text) else panic("it's a decimal") }

fn main() {
  held_out = [NumberExample { prediction: 30.0, outcome: 33.75 }]
  minutes = RangePredictor.calibrate(held_out, 0.5, step: $1)
  Console.print("{minutes.predict(45.5)}")
}
END
  printed=$(stet run $program 2>&1) || true
  if ! echo "$printed" | grep -q "$2"; then
    echo "step: $1 should give \"$2\", but gave: $printed"
    status=1
  fi
}

unhandled='type-mismatch.*may be none'
handler='else { Console.print("bad step"); return }'

for text in "0" "-1" "0.0000001" "1000000001" "1,000" "1 " ""; do
  expect_step "read_step(\"$text\")" "$unhandled"
done

expect_step 'Step.of(computed("0"))' "$unhandled"
expect_step 'Step.of(computed("-1"))' "$unhandled"
expect_step 'Millionths.read("1,000")' "$unhandled"

# A caller who handles the refusal gets no panic, and still gets a good step's range.
expect_step "read_step(\"1,000\") $handler" '^bad step$'
expect_step "read_step(\"1\") $handler" '^41 to 50$'
expect_step "Step.of(computed(\"0\")) $handler" '^bad step$'
expect_step "Step.of(computed(\"1\")) $handler" '^41 to 50$'

# This slip compiles, so calibration has to stop it.
expect_step 'some("1,000").map(read_step)' '^stopped: .*calibrate: require step'
expect_step 'some("1").map(read_step)' '^41 to 50$'

# These steps skip both of those calls.
expect_step '1' '^41 to 50$'
expect_step 'none' '^41.75 to 49.25$'
expect_step '0' 'literal-range'
expect_step 'computed("0")' '^stopped: .*not a valid Step'

exit $status
