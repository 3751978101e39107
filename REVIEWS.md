# Reviews

## 2027-01-08, at 1e3b1de
**No bug found.**

### What I tried
All of it was from a separate program that added the package with `stet add`.
- 60,000 random calibrations of ranges and as many of label sets, against a model that works out
  ranks, spreads and multiples in exact fractions. Every range, set, audit count, total size, rank
  and `examples_needed` matched, and nothing panicked. They took in every shape, both groupings,
  empty data, many ties, signed zeros, infinite weights, the smallest and largest floats, steps of
  every size, and numbers a few floats from a multiple or from where floats get sparser than the step.
- 29 odd texts for `read_step` and `read_coverage`, such as exponents, too many places, commas and
  numbers that would overflow. Each was read exactly or refused. The ticket's four bad steps don't
  compile.
- 2 million examples that were random, tied, sorted, huge, tiny or each in a group of its own, with
  no step, the smallest and the largest. Calibrating and auditing took 0.4 to 4 s.
- README.md's three examples and the demo, which run as shown.

### For the owner to decide
None of these clearly breaks a rule, but each could hurt a user. An example is written (prediction,
outcome) or (prediction, outcome, spread), and calibration is symmetric at 0.5 unless it says
otherwise.

1. **A step turns float noise into a whole step.** Calibrate on (19.99, 20.09) with a step of 0.01.
   5 gets "4.89 to 5.11", where a user would expect 4.9 to 5.1. Of 100,000 such random cases in
   whole cents, 34% were too wide in this way, and none was too narrow. With spreads it happens on
   whole numbers too: on (10, 20, 3) with a step of 5, 10 with spread 3 gets "-5 to 20", where exact
   arithmetic gives 0 to 20. Rule 8 allows it and README.md warns of it, but it's common. It bears
   on the open question in NOTES.md.
2. **A misspelled group makes an audit look better.** Calibrate per group on (30, 33) in "city". An
   audit of (30, 900) in "City" prints "1 of 1 covered (100.0%), mean size unbounded". That's a
   settled rule, but a caller who only watches `rate()` gets no warning.
3. **An exact tie can miss.** Calibrate on (0.1, 1.1). 1.1 gets "0.10000000000000009 to 2.1", which
   misses 0.1, though that's the very same pair of floats. The cutoff is 1, a little under their
   exact distance, so rule 2 holds to the letter, and so does the coverage. But "even at a tie" reads
   as promising more, and README.md only warns of errors that are equal as decimals.
4. **A one-sided mean size doesn't say which bound is tighter.** With README.md's nine trips as a
   lower bound, 40 gets a low end of 42, 40 and 38 at 0.5, 0.7 and 0.9. Their sizes are 2, 0 and 2,
   so someone who picks a model by its size may pick the looser one. It's the size that was asked for.
5. **A computed coverage or step that's out of range panics in the caller.** Passing a `Share` of 1.5
   or a `Millionths` of 0 that was read at run time compiles, and then stops the program.
   `read_coverage`, `read_step` and `Step.of` avoid that. README.md now says so.

### What's called proved
I corrected these in README.md, and put the rest of that section in plainer words.
- "Below, above and covered add up to the count" was said of every audit. It's true and proved only
  for ranges. A label audit with one miss has 0, 0 and 0 of 1.
- Which example a mix of spreads is blamed on is only tested. The claims share `starts_with_spread`
  with the code. In a copy where the last example decides, all 124 claims were still proved.
- The limit of one float on padding was said to hold with any step. It holds before the step.
- "Never panic" came before its exception, which takes in every calibration with spreads.
- "A true label that has no weight" could be read as a weight of 0, which is accepted.
