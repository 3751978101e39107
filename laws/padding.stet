// A range isn't padded.

part of proved

// A range is of no use if it's wider than it has to be. Take any margin that's narrower than the
// cutoff: too few outcomes were closer than that to their predictions. This goes by plain
// errors, so it doesn't depend on how an error is rounded. It's for examples with no spreads.
pub fn no_narrower_margin_would_do(
  examples: [NumberExample],
  coverage: Coverage,
  grouping: Grouping,
  margin: F64,
  group: Text,
  shape: Shape = :symmetric,
  step: StepChoice = none,
) -> RangePredictor {
  require examples.all(e => e.spread is none)
  spec peers = examples.filter(e => is_peer(e.group, group, grouping))
  claim if succeeds {
    every side: Side {
      if shape.has(side) and margin < result.cutoff_on(side, group).score {
        not reaches(
          peers.count(e => e.spec_plain_error(side) < margin),
          peers.size,
          coverage,
          shape,
        )
      }
    }
  }

  predictor = RangePredictor.calibrate(examples, coverage, grouping, shape, step)
  prove every side: Side {
    if shape.has(side) and margin < predictor.cutoff_on(side, group).score {
      not reaches(peers.count(e => e.spec_plain_error(side) < margin), peers.size, coverage, shape)
    }
  } by {
    too_few_are_closer(peers, side, predictor.cutoff_on(side, group), margin, coverage, shape)
  }

  predictor
}
