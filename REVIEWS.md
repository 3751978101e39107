# Reviews

## 2027-01-08, at 1e3b1de
**No bug found.**

### What I tried
All of it was from a separate program that added the package with `stet add`.
- 60,000 random calibrations of ranges and as many of label sets, against a model that works out
  ranks, spreads and multiples in exact fractions. Every range, set, audit count, total size, rank
  and `examples_needed` matched, and nothing panicked. They took in every shape, both groupings,
  empty data, many ties, signed zeros, infinite weights, the smallest and largest floats, steps of
  every size, and numbers a few floats from a multiple or from where floats get sparser than the step.
- 29 odd texts for `read_step` and `read_coverage`, such as exponents, too many places, commas and
  numbers that would overflow. Each was read exactly or refused. The ticket's four bad steps don't
  compile.
- 2 million examples that were random, tied, sorted, huge, tiny or each in a group of its own, with
  no step, the smallest and the largest. Calibrating and auditing took 0.4 to 4 s.
- README.md's three examples and the demo, which run as shown.

### For the owner to decide
None of these clearly breaks a rule, but each could hurt a user. An example is written (prediction,
outcome) or (prediction, outcome, spread), and calibration is symmetric at 0.5 unless it says
otherwise.

1. **A step turns float noise into a whole step.** Calibrate on (19.99, 20.09) with a step of 0.01.
   5 gets "4.89 to 5.11", where a user would expect 4.9 to 5.1. Of 100,000 such random cases in
   whole cents, 34% were too wide in this way, and none was too narrow. With spreads it happens on
   whole numbers too: on (10, 20, 3) with a step of 5, 10 with spread 3 gets "-5 to 20", where exact
   arithmetic gives 0 to 20. Rule 8 allows it and README.md warns of it, but it's common. It bears
   on the open question in NOTES.md.
2. **A misspelled group makes an audit look better.** Calibrate per group on (30, 33) in "city". An
   audit of (30, 900) in "City" prints "1 of 1 covered (100.0%), mean size unbounded". That's a
   settled rule, but a caller who only watches `rate()` gets no warning.
3. **An exact tie can miss.** Calibrate on (0.1, 1.1). 1.1 gets "0.10000000000000009 to 2.1", which
   misses 0.1, though that's the very same pair of floats. The cutoff is 1, a little under their
   exact distance, so rule 2 holds to the letter, and so does the coverage. But "even at a tie" reads
   as promising more, and README.md only warns of errors that are equal as decimals.
4. **A one-sided mean size doesn't say which bound is tighter.** With README.md's nine trips as a
   lower bound, 40 gets a low end of 42, 40 and 38 at 0.5, 0.7 and 0.9. Their sizes are 2, 0 and 2,
   so someone who picks a model by its size may pick the looser one. It's the size that was asked for.
5. **A computed coverage or step that's out of range panics in the caller.** Passing a `Share` of 1.5
   or a `Millionths` of 0 that was read at run time compiles, and then stops the program.
   `read_coverage`, `read_step` and `Step.of` avoid that. README.md now says so.

### What's called proved
I corrected these in README.md, and put the rest of that section in plainer words.
- "Below, above and covered add up to the count" was said of every audit. It's true and proved only
  for ranges. A label audit with one miss has 0, 0 and 0 of 1.
- Which example a mix of spreads is blamed on is only tested. The claims share `starts_with_spread`
  with the code. In a copy where the last example decides, all 124 claims were still proved.
- The limit of one float on padding was said to hold with any step. It holds before the step.
- "Never panic" came before its exception, which takes in every calibration with spreads.
- "A true label that has no weight" could be read as a weight of 0, which is accepted.

## 2027-01-08, at 66351b3
**One small bug, in a printed tally.** I found no wrong range, set or count. The first case for the
owner below matters more than the bug does.

An example is written (prediction, outcome), and calibration is symmetric at 0.5.

### The bug
**A mean size just under 0.1 or 0.01 prints with a place too many.**
- Input: calibrate on (0, 0.048) with a step of 0.01, as README.md does, and audit (19.99, 19.99),
  whose range is 19.94 to 20.04.
- Right answer: "1 of 1 covered (100.0%), mean size 0.10". NOTES.md gives a mean size more than two
  places only if it takes more to show two significant digits, and "0.10" shows two.
- What it did: it printed "mean size 0.100". An audit of (0.3, 0.3), whose range is also ten cents
  wide, prints "0.10". It needs no step: a size of 0.0996 prints as "0.100", and 0.00996 as "0.0100"
  where "0.010" would do. The value is right, so this only matters to how it looks.

### For the owner to decide
1. **A bad step that's read at run time silently becomes no step.** README.md says to use
   `read_step(text)` for such a step. `calibrate(held_out, 0.5, step: read_step(text))` compiles with
   no warning, and if the text is "0", "-1", "0.0000001", "1000000001", "1,000" or "1 ", it succeeds.
   Calibrated on (30, 33.75), 45.5 then gets "41.75 to 49.25". `step: Step.of(0)` does the same. The
   same slip with `read_coverage` doesn't compile. Each call does what README.md says, since the
   reader refuses by returning none, and none means no step, so I don't count it as a bug. But the
   ticket and rule 7 want a bad step refused, and a typo in a setting shows customers unrounded ends.
2. **A model whose labels have changed gets sets with no warning.** Calibrate on the weights
   [0.6, 0.3, 0.1] with label 1. [0.1, 0.6, 0.3, 0] gets [1, 2], though it has a fourth label. With
   label 0, an empty list of weights gets the empty set, just as an unsure model's would. NOTES.md
   lets examples differ in how many weights they have, but it also hides a dropped or added column.
3. **A huge multiple may not print as its decimal.** Calibrate on (0, 0.1) with a step of 0.25. 1e15
   gets "999999999999999.8 to 1000000000000000.2". Those are the right floats, for .75 and .25, so
   rule 10 holds. Few users will have that many digits.

### What I tried
All of it was from separate programs that added the package with `stet add`.
- **Other builds.** 40,000 random calibrations of ranges and of label sets, at every scale of float,
  printed the same bytes as a development, plain and release build, as JavaScript and as Wasm. The
  last two emulate the fused multiply-add that spreads rely on. `stet release` of the package passes.
- **Related inputs.** In those range calibrations, reversing the examples changed no range, negating
  them mirrored each one, no low end was above its high end, and leaving each example out met the
  coverage. No range or tally printed a NaN.
- **Fresh data with a known answer.** With skewed errors and spreads, each shape covered 89.8% to
  90.6% at 0.9, averaged over 2,000 calibrations each of 19, 20, 99 and 1,000 examples. Separate ends
  missed about 5% on each side. With 1,000 examples, over 97% of audits were within three points.
- **"Today's answers, as fast."** With no step, shape or spread, 2 million examples gave the same
  ranges and audit totals as before each of the last two tickets. Times were alike, within this
  machine's noise, but for a pooled `predict`, which went from about 7 ns to 9 ns, mostly with shapes.
- **Steps and coverages written as sums,** such as `5/2`, `1.0/3`, `1 - 1`, `60 * 15` and `1e-2`.
  Each was exact or didn't compile.
- **Other large inputs.** 500,000 groups whose names share 1,000 bytes took 5 s. 100,000 labels for
  each of 500 examples, or 5 million examples of two labels, took under 1 s.
