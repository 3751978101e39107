# Notes

## Open questions about the spec
- **May a label set be empty?** Here it may, when the model gives every label less weight than the
  cutoff asks for. That's the standard method, and an audit counts it as a miss. Always adding the
  model's best guess would also keep the guarantee, but would cover more than was asked for.
- **What does a group get if calibration never saw it?** Here it has too few examples, so it gets an
  unbounded range or every label. Borrowing the other groups' cutoff would promise nothing for it.
  But a misspelled or forgotten group gets the same, and an audit counts it as covered. Failing
  would catch that slip, but would also refuse a group that really is new.
- **Should a tally tell an unbounded range from sizes that overflow?** Here both print as "mean size
  unbounded", though the second takes widths that add up to over 1.8e308. Telling them apart would
  take a count of unbounded ranges, as a new field of the public `Tally`.

## Rules that must always hold
1. The cutoff's rank is exact. With n examples it's ⌈(n + 1) × coverage⌉, and rounding never moves it.
2. I get the coverage that I asked for: an outcome that's no more wrong than the cutoff is in its
   range or set, even at a tie. That goes by the exact distance between the floats, and not between
   the decimals that they were written as.
3. With too few examples, I get an unbounded range or every label, and never a guess.
4. Asking for higher coverage never shrinks a range or removes a label.
5. When I ask for groups, my group's answers depend only on my group's examples.
6. An audit counts just what I'd have been told, and counts each example once.
7. A bad number is refused, and never skipped or turned into an answer. I'm told the first bad
   example.
8. My range is no wider than the held-out errors call for, and my set has no label twice.

## Other rules
- Coverage is above 0 and at most 1, with up to 18 decimal places. A coverage of 1 always has too
  few examples.
- Groups are compared by their exact text, so "North" and "north" are two groups. An example or a
  prediction that names no group is in the group "".
- If an example has two faults, a failure names its prediction's before its outcome's, and a NaN
  weight before a true label that has no weight.
- A printed tally rounds its percentage down, so it never shows more coverage than there was.
  Its mean size has two decimal places, or more if it takes more to show two significant digits.
- A weight may be infinite, as the logarithm of 0 is, and examples may differ in how many weights
  they have.
- An error, an end or a width of a range, or an audit's total size that's too large for a float
  becomes infinite. A range with just one infinite end isn't unbounded.
