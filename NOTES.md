# Notes

## Open questions about the spec
None.

## Rules that must always hold
1. The cutoff's rank is exact. With n examples it's ⌈(n + 1) × coverage⌉, or with separate ends
   ⌈(n + 1) × (1 + coverage) / 2⌉ for each, and rounding never moves it.
2. I get the coverage that I asked for, in every shape and with any spreads or step: an outcome
   that's no more wrong than the cutoff is in its range or set, even at a tie and at any scale. That
   goes by the exact distance between the floats, and not between the decimals that they were
   written as. A tie means a tie with the cutoff: an outcome that's exactly as far off as a held-out
   one, but from another prediction, may miss by rounding. With separate ends, neither side takes
   more than half of the misses that I allowed.
3. With too few examples, I get an unbounded range or every label, and never a guess.
4. Asking for higher coverage never shrinks a range or removes a label.
5. When I ask for groups, my group's answers depend only on my group's examples.
6. An audit counts just what I'd have been told, and counts each example once. For ranges, those
   below, those above and those covered add up to the count.
7. A bad number is refused, and never skipped or turned into an answer. I'm told the first bad
   example.
8. My range is no wider than the held-out errors call for, apart from a few floats of rounding and
   the move to my step's multiples, and my set has no label twice. With no step, where the
   arithmetic is exact, so are a range's ends.
9. A forgotten spread never gives an answer. The held-out examples all have one or none has, and
   that predictor's predictions and audits must match them.
10. With a step, every finite end is a multiple of it, and no other multiple lies between that end
    and the one that I'd get with no step. A multiple is the float that I'd get by writing that
    decimal, and zero is never -0. Where floats are further apart than the step, each is a multiple.
11. A step changes only a range's finite ends, and so what an audit counts and sizes. Cutoffs, ranks
    and the examples needed don't depend on it.
12. If I make my step as README.md says, a bad one never gets me a range. Handing a refusal straight
    to calibration doesn't compile, and I can handle it with no panic.
13. Asking for higher coverage never lowers the mean size in an audit of the same examples, in any
    shape, overall or in a group.
14. An audit's tally never has a NaN, and any unbounded range makes it print "unbounded".

## Other rules
- Coverage is above 0 and at most 1, with up to 18 decimal places. A coverage of 1 always has too
  few examples.
- Ends go outward to the step, so float noise may cost a whole step. With no spreads, passing whole
  cents in place of dollars avoids that.
- An end with more digits than a float holds may not print as its multiple's decimal.
- At the power of two where floats get further apart than the step, the gap on one side is still
  within it. That float counts as a multiple too, and so does its negative.
- Groups are compared by their exact text, so "North" and "north" are two groups. An example or a
  prediction that names no group is in the group "".
- With `:per_group`, a group that calibration never saw has too few examples, even if it's only
  misspelled. An audit counts its examples as covered.
- A label set may be empty, and an audit counts that as a miss. A label is never below or above its
  set, so those two counts are 0.
- If an example has several faults, a failure names its prediction's, then its outcome's, then its
  spread's. A spread that's a bad number is named as that, even where there should be no spread. A
  NaN weight is named before a true label that has no weight.
- The first held-out example decides whether there are spreads, for every group, so a mix fails at
  the first one that differs from it. A predictor that had no examples at all takes a prediction
  with or without a spread, and in its audits the first example decides.
- A printed tally rounds its percentage down, so it never shows more coverage than there was.
  Its mean size has two decimal places, or between 0 and 0.1 exactly two significant digits, also
  where rounding carries. Under about 1e-99, it's printed in full, with an exponent. A negative one
  prints as its positive would, after a minus sign, and zero never has a sign. Positive sizes that
  overflow print as "unbounded", just as an unbounded range's does.
- A weight may be infinite, as the logarithm of 0 is, and examples may differ in how many weights
  they have. That number isn't checked against the held-out examples, so a model whose labels have
  changed needs calibrating again.
- An error, a score, a margin, an end or a size of a range, or an audit's total size that's too
  large for a float becomes infinite. But a negative error, score, margin, size or total stops at
  the lowest finite float, and a positive score or margin that's too small for a float becomes the
  smallest one. A range with just one infinite end isn't unbounded.
- An audit adds sizes in the order of its examples. A total that has stopped at the lowest float
  rises from there with a later positive size, and one that has become infinite stays so.
