// Which ends a range has, and what decides each of them.

part of conformal

// A `symmetric` range reaches equally far on both sides of its prediction. An `upper_bound` has no
// lower end, and a `lower_bound` has no upper end. With `separate_ends`, each end has a cutoff of
// its own, and may take half of the misses.
pub type Shape = symmetric | upper_bound | lower_bound | separate_ends

// The end of a range that a cutoff decides. A symmetric range has one cutoff for `both`.
internal type Side = lower | upper | both

// Says whether a range of this shape has a cutoff for that side.
internal spec fn Shape.has(self, side: Side) -> Bool {
  match side {
    :both => self == :symmetric
    :lower => self == :lower_bound or self == :separate_ends
    :upper => self == :upper_bound or self == :separate_ends
  }
}

// Says whether a margin on this side is enough for an outcome, in the words of the claims.
internal spec fn Side.allows(self, prediction: F64, margin: F64, outcome: F64) -> Bool {
  (self == :upper or prediction - margin <= outcome)
    and (self == :lower or outcome <= prediction + margin)
}

// Returns the range that one cutoff allows, which is open on any other side.
fn Side.range(self, prediction: F64, margin: F64) -> Range {
  Range {
    low: if self == :upper { -F64.infinity() } else { prediction - margin },
    high: if self == :lower { F64.infinity() } else { prediction + margin },
  }
}

// The cutoffs that each shape needs.
type ShapeCutoffs =
  | symmetric(Cutoffs)
  | upper_bound(Cutoffs)
  | lower_bound(Cutoffs)
  | separate_ends(Cutoffs, Cutoffs)  // The lower end's come first.

fn ShapeCutoffs.pick(
  examples: [NumberExample],
  coverage: Coverage,
  grouping: Grouping,
  shape: Shape,
) -> ShapeCutoffs {
  proved require every e in examples { e.is_valid() }

  match shape {
    :symmetric => :symmetric(pick_side(:both, examples, coverage, grouping, shape))
    :upper_bound => :upper_bound(pick_side(:upper, examples, coverage, grouping, shape))
    :lower_bound => :lower_bound(pick_side(:lower, examples, coverage, grouping, shape))
    :separate_ends => :separate_ends(
      pick_side(:lower, examples, coverage, grouping, shape),
      pick_side(:upper, examples, coverage, grouping, shape),
    )
  }
}

fn pick_side(
  side: Side,
  examples: [NumberExample],
  coverage: Coverage,
  grouping: Grouping,
  shape: Shape,
) -> Cutoffs {
  proved require every e in examples { e.is_valid() }
  claim every group: Text {
    peers = examples.filter(e => is_peer(e.group, group, grouping))
    is_shape_cutoff(result.for_group(group), peers.map(e => e.spec_score(side)), coverage, shape)
  }

  claim every e in examples {
    side.allows(e.prediction, margin_for(e.spec_score(side), e.spread), e.outcome)
  }

  scored = examples.map(example => example.scored(side))
  proof scores_are_of_peers(examples, scored, grouping, e => e.group, e => e.spec_score(side))
  Cutoffs.pick(scored, coverage, grouping, shape)
}
