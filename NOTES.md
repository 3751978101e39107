# Notes

## Open questions about the spec
None.

## Rules that must always hold
1. The cutoff's rank is exact. With n examples it's ⌈(n + 1) × coverage⌉, or with separate ends
   ⌈(n + 1) × (1 + coverage) / 2⌉ for each, and rounding never moves it.
2. I get the coverage that I asked for, in every shape and with any spreads or step: an outcome
   that's no more wrong than the cutoff is in its range or set, even at a tie with the cutoff and at
   any scale. That goes by the exact distance between the floats, and not between the decimals that
   they were written as. With separate ends, neither side takes more than half of the misses that I
   allowed.
3. With too few examples, I get an unbounded range or every label, and never a guess.
4. Asking for higher coverage never shrinks a range or removes a label. Nor does it lower the mean
   size in an audit of the same examples, in any shape, overall or in a group.
5. When I ask for groups, my group's answers depend only on my group's examples.
6. My range is no wider than the held-out errors call for, apart from a few floats of rounding and
   the move to my step's multiples, and my set has no label twice. With no step, where the
   arithmetic is exact, so are a range's ends.
7. A step moves each finite end outward to the closest multiple, and changes no cutoff, rank or
   number of examples needed. A multiple is the float that I'd get by writing that decimal, and zero
   is never -0. Where floats are further apart than the step, each is a multiple.
8. An audit counts and sizes just what I'd have been told, and counts each example once. For ranges,
   those below, those above and those covered add up to the count. A tally never has a NaN, and any
   unbounded range makes it print "unbounded".
9. A bad number is refused, and never skipped or turned into an answer. So is a forgotten spread:
   the held-out examples all have one or none has, and that predictor's predictions and audits must
   match them. I'm told the first bad example.
10. If I make my step as README.md says, a bad one never gets me a range. Handing a refusal straight
    to calibration doesn't compile, and I can handle it with no panic.

## Other rules
- At the power of two where floats get further apart than the step, the gap on one side is still
  within it. That float counts as a multiple too, and so does its negative.
- Groups are compared by their exact text, so "North" and "north" are two groups. With `:per_group`,
  a group that calibration never saw has too few examples, even if it's only misspelled. An audit
  counts its examples as covered.
- An audit counts an empty label set as a miss. A label is never below or above its set, so those
  two counts are 0.
- A weight may be infinite, as the logarithm of 0 is, and examples may differ in how many weights
  they have.
- If an example has several faults, a failure names its prediction's, then its outcome's, then its
  spread's. A spread that's a bad number is named as that, even where there should be no spread. A
  NaN weight is named before a true label that has no weight.
- A predictor that had no held-out examples at all takes a prediction with or without a spread. In
  each of its audits, the first example decides for the rest.
- A printed tally rounds its percentage down, so it never shows more coverage than there was.
- A printed mean size has two decimal places, or between 0 and 0.1 exactly two significant digits,
  also where rounding carries. Under about 1e-99, it's printed in full, with an exponent. A negative
  one prints as its positive would, after a minus sign, and zero never has a sign. Positive sizes
  that overflow print as "unbounded".
- An error, a score, a margin, an end or a size of a range, or an audit's total size that's too
  large for a float becomes infinite. But a negative error, score or margin stops at the lowest
  finite float, as a size or a total does, and a positive score or margin that's too small for a
  float becomes the smallest one.
- An audit's total size that has stopped at the lowest float rises from there with a later positive
  size, and one that has become infinite stays so.
