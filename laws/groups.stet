// With `:per_group`, each group stands alone.

part of proved

// Other groups' examples can be added, removed or changed, and this group is told the same.
pub fn other_groups_never_change_a_range(
  before: [NumberExample],
  after: [NumberExample],
  coverage: Coverage,
  prediction: F64,
  group: Text,
  shape: Shape = :symmetric,
  spread: F64? = none,
  step: StepChoice = none,
) -> Bool {
  spec own = before.filter(e => e.group == group)
  spec is_unchanged = identical(own, after.filter(e => e.group == group))
  claim if succeeds and is_unchanged { result }

  first = RangePredictor.calibrate(before, coverage, :per_group, shape, step)
  second = RangePredictor.calibrate(after, coverage, :per_group, shape, step)
  is_same = first.predict(prediction, group, spread) == second.predict(prediction, group, spread)
  prove every side: Side {
    if is_unchanged and shape.has(side) {
      first.cutoff_on(side, group).score == second.cutoff_on(side, group).score
    }
  } by {
    cutoff_is_unique(
      first.cutoff_on(side, group),
      second.cutoff_on(side, group),
      own.map(e => e.spec_score(side)),
      coverage,
      shape,
    )
  }

  prove if is_unchanged { is_same } by {
    higher_cutoffs_widen(first, second, prediction, group, spread)
    higher_cutoffs_widen(second, first, prediction, group, spread)
  }

  is_same
}

pub fn other_groups_never_change_a_set(
  before: [LabelExample],
  after: [LabelExample],
  coverage: Coverage,
  weights: [F64],
  label: Int,
  group: Text,
) -> Bool {
  spec own = before.filter(e => e.group == group)
  spec is_unchanged = identical(own, after.filter(e => e.group == group))
  claim if succeeds and is_unchanged { result }

  first = LabelPredictor.calibrate(before, coverage, :per_group)
  second = LabelPredictor.calibrate(after, coverage, :per_group)
  spec scores = own.map(e => -e.true_weight())
  prove if is_unchanged { first.cutoff(group).score == second.cutoff(group).score } by {
    cutoff_is_unique(first.cutoff(group), second.cutoff(group), scores, coverage, :symmetric)
  }

  first.predict(weights, group).has(label) == second.predict(weights, group).has(label)
}
