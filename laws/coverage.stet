// The coverage holds.

part of proved

// This is the promise of coverage. Leave each of a group's examples out in turn, calibrate on all
// the rest, and count how many are in their sets. If any of them is as likely as another to be the
// new one, the share that's counted is its chance of being covered.
pub fn enough_left_out_labels_are_covered(
  examples: [LabelExample],
  coverage: Coverage,
  grouping: Grouping,
  group: Text,
) -> Int {
  spec peers = examples.filter(e => is_peer(e.group, group, grouping))
  claim if succeeds { result * full_units >= peers.size * coverage.units }
  claim if succeeds { result <= peers.size }

  _ = LabelPredictor.calibrate(examples, coverage, grouping)  // This refuses any bad example.
  spec scores = peers.map(e => -e.true_weight())
  prove every score in scores { not score.is_nan() }
  proof enough_are_not_outliers(scores, coverage, :symmetric)

  var covered = 0
  for at, new in examples {
    invariant covered <= examples[..at].count(e => is_peer(e.group, group, grouping))
    invariant covered >= examples[..at].count(
      e => is_peer(e.group, group, grouping)
        and not is_outlier(-e.true_weight(), scores, coverage, :symmetric)
    )

    if grouping == :per_group and new.group != group { continue }
    predictor = LabelPredictor.calibrate(examples[..at] + examples[at + 1..], coverage, grouping)
    proof is_within_cutoff_of_others(
      examples,
      at,
      e => is_peer(e.group, group, grouping),
      e => -e.true_weight(),
      predictor.cutoff(group),
      coverage,
      :symmetric,
    )
    if predictor.predict(new.weights, group).has(new.label) { covered += 1 }
  }

  covered
}

// The same promise for ranges, in every shape and with any spreads or step.
pub fn enough_left_out_outcomes_are_covered(
  examples: [NumberExample],
  coverage: Coverage,
  grouping: Grouping,
  group: Text,
  shape: Shape = :symmetric,
  step: StepChoice = none,
) -> Int {
  spec peers = examples.filter(e => is_peer(e.group, group, grouping))
  claim if succeeds { result * full_units >= peers.size * coverage.units }
  claim if succeeds { result <= peers.size }

  (count, below, above) =
    few_left_out_outcomes_miss(examples, coverage, grouping, group, shape, step)
  count - below - above
}

// Returns how many of a group's examples were left out, and how many of those fell below and above
// their ranges. With separate ends, neither side takes more than half of the misses allowed.
pub fn few_left_out_outcomes_miss(
  examples: [NumberExample],
  coverage: Coverage,
  grouping: Grouping,
  group: Text,
  shape: Shape,
  step: StepChoice = none,
) -> (Size, Size, Size) {
  spec peers = examples.filter(e => is_peer(e.group, group, grouping))
  spec allowed = peers.size * (full_units - coverage.units)
  claim if succeeds {
    result.0 == peers.size and (result.1 + result.2) * full_units <= allowed
  }

  claim if succeeds and shape == :separate_ends {
    2 * result.1 * full_units <= allowed and 2 * result.2 * full_units <= allowed
  }

  // This refuses any bad example.
  _ = RangePredictor.calibrate(examples, coverage, grouping, shape)
  proof few_are_outliers(examples, :lower, coverage, grouping, group, shape)
  proof few_are_outliers(examples, :upper, coverage, grouping, group, shape)
  proof few_are_outliers(examples, :both, coverage, grouping, group, shape)

  var count = 0, below = 0, above = 0
  for at, new in examples {
    invariant count == examples[..at].count(e => is_peer(e.group, group, grouping))
    invariant if shape == :symmetric {
      below + above
        <= outliers_among(examples[..at], examples, :both, coverage, grouping, group, shape)
    } else {
      below <= outliers_among(examples[..at], examples, :lower, coverage, grouping, group, shape)
        and above
          <= outliers_among(examples[..at], examples, :upper, coverage, grouping, group, shape)
    }

    invariant (shape != :upper_bound or below == 0) and (shape != :lower_bound or above == 0)

    if grouping == :per_group and new.group != group { continue }
    count += 1
    (is_below, is_above) = left_out_miss(examples, at, coverage, grouping, group, shape, step)
    if is_below { below += 1 }
    if is_above { above += 1 }
  }

  (count, below, above)
}
