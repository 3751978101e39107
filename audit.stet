// Measures the coverage that a predictor really gave on later data.

part of conformal

// `groups` has each group in the later data, in order of first appearance. It's there even for a
// pooled predictor, since that's the kind that can fail a group while the total looks right.
pub data Audit { overall: Tally, groups: Map<Text, Tally> }

// A size is a range's width, or the number of labels in a set. For a one-sided range, it's how far
// that reaches past its prediction, which is negative if it stops short. `below` and `above` count
// the outcomes that missed their ranges on each side, so they're 0 for label sets.
pub data Tally {
  example_count: Size,
  covered: Size,
  total_size: F64,
  below: Size = 0,
  above: Size = 0,
}

// Returns the share of the examples that were covered, or none if there weren't any.
pub fn Tally.rate(self) -> F64? {
  claim (result is none) == (@example_count == 0)
  claim if result is some(rate) { identical(rate, F64(@covered) / F64(@example_count)) }

  @per_example(F64(@covered))
}

// Returns none if there were no examples, and infinity if any range was unbounded or a positive
// total was too large for a float.
pub fn Tally.mean_size(self) -> F64? {
  claim (result is none) == (@example_count == 0)
  claim if result is some(mean) { identical(mean, @total_size / F64(@example_count)) }

  @per_example(@total_size)
}

fn Tally.per_example(self, total: F64) -> F64? {
  if @example_count == 0 { none } else { total / F64(@example_count) }
}

Tally is Shown {
  fn text(self) -> Text {
    mean = @mean_size() else return "no examples"
    size = size_text(mean)

    // This rounds down, so that a rate just short of its target never looks as if it met it.
    tenths = i128(@covered) * 1000 / @example_count
    "{@covered} of {@example_count} covered ({tenths / 10}.{tenths % 10}%), mean size {size}"
  }
}

// -0.0 isn't under 0, so zero gets no sign.
fn size_text(size: F64) -> Text {
  text = unsigned_size_text(size.abs())
  if size < 0.0 { "-{text}" } else { text }
}

// A size gets two decimal places, or as many as it takes to show two significant digits. If that's
// more than `to_fixed` can give, it's printed in full, with an exponent.
fn unsigned_size_text(size: F64) -> Text {
  if size == F64.infinity() { return "unbounded" }
  if not (0.0 < size < 0.1) { return size.to_fixed(2) }

  places = (1.0 - size.log10().floor()).to_int(0, 100) else return "{size}"
  text = size.to_fixed(places)

  // Rounding may carry into a third digit, as it does from 0.0996 to 0.100.
  if text.ends_with("100") { text.trim_suffix("0") } else { text }
}

// How the answer for one later example turned out.
internal data Verdict { group: Str, landing: Landing, size: F64 }

internal type Landing = covered | below | above | not_in_set

internal spec fn is_tally(tally: Tally, verdicts: [Verdict]) -> Bool {
  tally.example_count == verdicts.size
    and tally.covered == verdicts.count(v => v.landing == :covered)
    and tally.below == verdicts.count(v => v.landing == :below)
    and tally.above == verdicts.count(v => v.landing == :above)
    and tally.covered + tally.below + tally.above == verdicts.count(v => v.landing != :not_in_set)
    and identical(tally.total_size, total_size_of(verdicts))
}

// The sizes are added in order, and each size and each total stops at the lowest finite float.
internal spec fn total_size_of(verdicts: [Verdict]) -> F64 {
  // Negative sizes never hide an infinite one.
  claim if any v in verdicts { v.size == F64.infinity() } { not (result < F64.infinity()) }

  last = verdicts.last() else return 0.0
  before = total_size_of(verdicts[..verdicts.size - 1])
  max(before + max(last.size, F64.min_value()), F64.min_value())
}

internal spec fn is_audit(audit: Audit, verdicts: [Verdict]) -> Bool {
  is_tally(audit.overall, verdicts)
    and every verdict in verdicts { audit.groups.has(verdict.group) }
    and every group, tally in audit.groups {
      tally.example_count > 0
        and is_tally(tally, verdicts.filter(verdict => verdict.group == group))
    }
}

// No outcome is lost between the three counts, overall or in a group.
spec fn Audit.adds_up(self) -> Bool {
  @overall.adds_up() and every _, tally in @groups { tally.adds_up() }
}

spec fn Tally.adds_up(self) -> Bool { @covered + @below + @above == @example_count }

proof fn every_verdict_is_counted(audit: Audit, verdicts: [Verdict]) {
  require is_audit(audit, verdicts), every v in verdicts { v.landing != :not_in_set }
  claim audit.adds_up()

  prove every group, tally in audit.groups { tally.adds_up() } by {
    prove every v in verdicts.filter(verdict => verdict.group == group) { v.landing != :not_in_set }
  }
}

fn Audit.of(verdicts: [Verdict]) -> Audit {
  claim is_audit(result, verdicts)

  by_group = verdicts.group_by(verdict => verdict.group)
  var groups = Map<Text, Tally>()
  for group, members in by_group {
    // Each group so far has the tally of just its own verdicts.
    invariant every done, tally in groups {
      tally.example_count > 0 and is_tally(tally, verdicts.filter(verdict => verdict.group == done))
    }

    groups[group] = Tally.of(members)
  }

  Audit { overall: Tally.of(verdicts), groups }
}

// This makes just one pass, since a pass for each count slows a large audit by a tenth.
fn Tally.of(verdicts: [Verdict]) -> Tally {
  claim is_tally(result, verdicts)

  var tally = Tally { example_count: 0, covered: 0, total_size: 0.0 }
  for at, verdict in verdicts {
    invariant if tally.total_size >= F64.min_value() {
      identical(tally.total_size, total_size_of(verdicts[..at]))
    }

    tally.example_count += 1
    tally.covered += Int(verdict.landing == :covered)
    tally.below += Int(verdict.landing == :below)
    tally.above += Int(verdict.landing == :above)
    tally.total_size += verdict.size
  }

  // A sum that reaches minus infinity stays there or becomes a NaN, so this can wait until the end.
  // Stopping it at each addition slows an audit by a seventh.
  if not (tally.total_size >= F64.min_value()) { tally.total_size = stopped_total(verdicts) }
  tally
}

fn stopped_total(verdicts: [Verdict]) -> F64 {
  claim identical(result, total_size_of(verdicts))

  var total = 0.0
  for verdict in verdicts { total = stop_at_lowest(total + stop_at_lowest(verdict.size)) }
  total
}

// Minus infinity won't do, since adding an unbounded range's size to that would give a NaN.
fn stop_at_lowest(size: F64) -> F64 {
  if size < F64.min_value() { F64.min_value() } else { size }
}
