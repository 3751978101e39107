// Keeps one cutoff for everyone, or one for each group.

part of conformal

// With `pooled`, the coverage holds on average over all groups, and a hard group may get much less.
// With `per_group`, it holds in each group, and each needs enough examples of its own.
pub type Grouping = pooled | per_group

// Says whether an example in `its_group` is one of a group's peers, which are the examples that
// decide that group's cutoff.
internal spec fn is_peer(its_group: Text, group: Text, grouping: Grouping) -> Bool {
  grouping == :pooled or its_group == group
}

// All that calibration needs to know about an example.
data Scored { group: Str, score: F64 }

// `others` is for any group that isn't in `by_group`, which is every group if they're pooled.
type Cutoffs { by_group: Map<Text, Cutoff>, others: Cutoff }

// The scores that decide a group's cutoff.
spec fn scores_for(group: Str, scored: [Scored], grouping: Grouping) -> [F64] {
  match grouping {
    :pooled => scored.map(example => example.score)
    :per_group => scored.filter(example => example.group == group).map(example => example.score)
  }
}

// Scoring the examples and then picking out a group's is the same as picking them out first.
proof fn scores_are_of_peers<T: Exact>(
  examples: [T],
  scored: [Scored],
  grouping: Grouping,
  group_of: fn(T) -> Text,
  score_of: fn(T) -> F64,
) {
  require scored.size == examples.size
  require every i, e in examples {
    scored[i].group == group_of(e) and identical(scored[i].score, score_of(e))
  }

  claim every group: Text {
    peers = examples.filter(e => is_peer(group_of(e), group, grouping))
    identical(scores_for(group, scored, grouping), peers.map(score_of))
  }

  last = examples.size - 1
  if last >= 0 {
    scores_are_of_peers(examples[..last], scored[..last], grouping, group_of, score_of)
  }
}

fn Cutoffs.pick(
  scored: [Scored],
  coverage: Coverage,
  grouping: Grouping,
  shape: Shape = :symmetric,
) -> Cutoffs {
  proved require every example in scored { not example.score.is_nan() }
  claim every group: Text {
    is_shape_cutoff(result.for_group(group), scores_for(group, scored, grouping), coverage, shape)
  }

  match grouping {
    :pooled => Cutoffs { by_group: Map(), others: pick_cutoff(scores_of(scored), coverage, shape) }
    :per_group => Cutoffs {
      by_group: pick_each(scored, coverage, shape),
      others: pick_cutoff([], coverage, shape),
    }
  }
}

fn pick_each(scored: [Scored], coverage: Coverage, shape: Shape) -> Map<Text, Cutoff> {
  proved require every example in scored { not example.score.is_nan() }
  claim every example in scored { result.has(example.group) }
  claim every group, cutoff in result {
    is_shape_cutoff(cutoff, scores_for(group, scored, :per_group), coverage, shape)
  }

  groups = scored.group_by(example => example.group)
  var cutoffs = Map<Text, Cutoff>()
  for group, members in groups {
    prove identical(members, scored.filter(example => example.group == group))
    cutoffs[group] = pick_cutoff(scores_of(members), coverage, shape)
  }

  cutoffs
}

fn scores_of(scored: [Scored]) -> List<F64> { scored.map(example => example.score) }

fn Cutoffs.for_group(self, group: Str) -> Cutoff { @by_group.get(group) else @others }
