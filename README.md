# conformal
This package turns any model's single guess into a range, or a set of labels, that's right as often as you ask. That share is called the coverage.

You pass it held-out examples, which are predictions and true outcomes that the model wasn't trained on. It scores how wrong each prediction was, and picks one of those scores by its rank as the cutoff. That decides how much a new range or set takes in. This is known as split conformal prediction. The package never calls your model, and uses no ports.

## Start here
In your project, run `stet add DIR stats/conformal`, where DIR is this folder. This program asks for 80% coverage in each group, audits those ranges, and then picks a set of labels. Its comments show what it prints.

```stet
import stats/conformal { LabelExample, LabelPredictor, NumberExample, RangePredictor }

fn main() {
  held_out = [
    NumberExample { prediction: 30.0, outcome: 33.0, group: "city" },
    NumberExample { prediction: 25.0, outcome: 24.0, group: "city" },
    NumberExample { prediction: 40.0, outcome: 36.0, group: "city" },
    NumberExample { prediction: 20.0, outcome: 22.0, group: "city" },
    NumberExample { prediction: 50.0, outcome: 70.0, group: "country" },
  ]
  minutes = RangePredictor.calibrate(held_out, 0.8, :per_group)
  Console.print("{minutes.predict(45.0, "city")}")  // 41 to 49
  Console.print("{minutes.predict(45.0, "country")}")  // unbounded

  audit = minutes.audit([
    NumberExample { prediction: 35.0, outcome: 37.0, group: "city" },
    NumberExample { prediction: 28.0, outcome: 34.0, group: "city" },
  ])
  Console.print("{audit.overall}")  // 1 of 2 covered (50.0%), mean size 8.00

  sightings = [
    LabelExample { weights: [0.9, 0.05, 0.05], label: 0 },
    LabelExample { weights: [0.6, 0.3, 0.1], label: 1 },
    LabelExample { weights: [0.1, 0.2, 0.7], label: 2 },
  ]
  birds = LabelPredictor.calibrate(sightings, 0.75)
  Console.print("{birds.predict([0.5, 0.1, 0.4])}")  // [0, 2]
}
```

The country has too few examples to promise 80%, so its range is unbounded. demo/main.stet is a larger program, in which one cutoff for all groups covers 91% overall but only 54% of a hard group, until `:per_group` mends that.

## What the coverage means
- **New data has to be drawn like the held-out data.** The model mustn't have been trained or tuned on either, and you mustn't choose a shape or spreads by looking at the held-out outcomes. The package can't check that. An audit of later data shows when the coverage has stopped holding.
- **It's an average** over both the held-out and the new data, so an audit lands a little above or below it by chance. At 90%, with 1,000 examples of each, it usually lands within three points.
- **With `:pooled`, the default, it's also an average over the groups.** With `:per_group` it holds in each, and each needs enough examples of its own.
- **Calibrate again if a model's labels change.** The number of weights isn't checked against the held-out examples, so a label that's added or dropped goes unnoticed.

## Options for ranges
Shapes, spreads and steps work in any combination, pooled or per group.

### Shapes
A shape says which ends a range has, as in `RangePredictor.calibrate(trips, 0.8, shape: :upper_bound)`. Say that nine trips were each predicted at 30 minutes, and took 28, 29, 30, 31, 32, 34, 37, 42 and 50.

| Shape | Choose it when | At 0.8, 40 gets | Examples needed for 0.9 |
|-|-|-|-|
| `:symmetric`, the default | Errors are about as large either way, or examples are scarce. | 28 to 52 | 9 |
| `:separate_ends` | Errors are lopsided or the model is biased, and both ends matter. Each side takes at most half of the misses. | 38 to 60 | 19 |
| `:upper_bound` | You only need "at most this much", as when you plan stock. | -Infinity to 52 | 9 |
| `:lower_bound` | You only need "at least this much". | 39 to Infinity | 9 |

An upper end's error is the outcome minus the prediction, and a lower end's is the reverse. So a cutoff may be negative, and a biased model's range may leave out its own prediction.

### Spreads
If some predictions are less sure than others, give each a `spread`. That's your guess at how far off it may be, such as a standard deviation or the price itself. A score is then the error divided by the spread, and a new range reaches as far as the cutoff times its own spread.

```stet
import stats/conformal { NumberExample, RangePredictor }

fn main() {
  held_out = [
    NumberExample { prediction: 100.0, outcome: 110.0, spread: 10.0 },
    NumberExample { prediction: 200.0, outcome: 190.0, spread: 20.0 },
    NumberExample { prediction: 400.0, outcome: 480.0, spread: 40.0 },
    NumberExample { prediction: 80.0, outcome: 68.0, spread: 8.0 },
  ]
  prices = RangePredictor.calibrate(held_out, 0.6)
  Console.print("{prices.predict(1000.0, spread: 100.0)}")  // 850 to 1150
  Console.print("{prices.predict(20.0, spread: 2.0)}")  // 17 to 23
}
```

Work spreads out from what you'd know before the outcome, in the same way for held-out and new data. A poor guess then still gets the coverage on average, but its ranges fit less well.

### Steps
For round numbers, give `calibrate` a `step`, such as 1 for minutes or 0.01 for cents. Each finite end is then a whole multiple of it. Predictions, outcomes, spreads and cutoffs aren't rounded.

```stet
import stats/conformal { NumberExample, RangePredictor }

fn main() {
  held_out = [NumberExample { prediction: 30.0, outcome: 33.75 }]
  exact = RangePredictor.calibrate(held_out, 0.5)
  Console.print("{exact.predict(45.5)}")  // 41.75 to 49.25

  minutes = RangePredictor.calibrate(held_out, 0.5, step: 1)
  Console.print("{minutes.predict(45.5)}")  // 41 to 50
}
```

The low end goes down and the high end goes up, even if the other multiple is nearer, so that you keep your coverage. A coarse step gives wider ranges, which may cover more than you asked for.

## The calls
| Call | What it does |
|-|-|
| `RangePredictor.calibrate(examples, coverage, grouping = :pooled, shape = :symmetric, step = none)` | Learns from a model that guesses a number. With no spread, a score is the error. |
| `LabelPredictor.calibrate(examples, coverage, grouping = :pooled)` | Learns from a model that gives each label a weight, such as a probability, a logit or votes. A label is its position from 0, and its score is minus its weight. |
| `predict(prediction, group = "", spread = none)` | Returns a `Range`, with `low`, `high`, `has(outcome)`, `width()` and `is_unbounded()`. Both ends are included. |
| `predict(weights, group = "")` | Returns the labels that have enough weight. There may be none. |
| `audit(examples)` | Returns an `overall` tally, and one for each of the `groups`, even if they were pooled. Each has `covered`, `example_count`, `rate()` and `mean_size()`. For ranges, `below` and `above` count the misses on each side. |
| `cutoff(group = "")` | Returns the cutoff's `score`, `rank` and `example_count`, and whether it `has_too_few_examples()`. With separate ends, it's the upper end's. |
| `lower_cutoff(group = "")`, `upper_cutoff(group = "")` | Return the cutoff for that end of a range, or none if the shape leaves it open. |
| `cutoff_of(scores, coverage)` | Picks a cutoff from scores of your own, where higher is worse. |
| `rank(example_count, coverage, shape = :symmetric)` | Returns ⌈(example_count + 1) × coverage⌉. Separate ends take (1 + coverage) / 2 in place of the coverage. |
| `examples_needed(coverage, shape = :symmetric)` | Returns the fewest that aren't too few, such as 19 for 0.95, or none for 1. |
| `read_coverage(text)`, `read_step(text)` | Read a coverage such as "0.95" or a step such as "0.01", or return none if it's bad. |

### Sizes in an audit
An audit counts and sizes each range after any step. A set's size is its number of labels, and a range's is its width. But an upper bound's size is the bound minus the prediction, and a lower bound's is the reverse. That keeps its sign, so an upper bound of 96 for a prediction of 100 has a size of -4, and a tighter bound has a lower one.

**A bound's size can't rank two models,** and only compares bounds around the same predictions. A model that adds 10 to every prediction gets the same upper bounds, with sizes that are 10 lower.

## Bad input
`calibrate`, `audit` and `cutoff_of` fail with a `BadExample`, which has the first bad one's `index` and its `fault`. `predict` fails with just the `Fault`.

| Fault | Cause |
|-|-|
| `:not_a_number` | A number is NaN. |
| `:infinite` | A prediction or an outcome is infinite. |
| `:no_such_label` | A true label isn't a position in its weights. |
| `:bad_spread` | A spread is zero, negative or infinite. |
| `:missing_spread`, `:unexpected_spread` | Only some examples have a spread, or a prediction or an audit doesn't match the held-out ones. |

### A bad coverage or step
Both are exact decimals, and not floats. A `Coverage` is above 0 and at most 1, with up to 18 places. A `Step` is above 0 and at most 1,000,000,000, with up to six. Any other literal doesn't compile.

If one is only known as the program runs, read it from text, or check a `Share` with `Coverage.of` or a `Millionths` with `Step.of`. Handing the optional answer straight to `calibrate` doesn't compile, so you have to say what a bad one should do:

```stet
import stats/conformal { NumberExample, RangePredictor, read_step }

fn main() {
  held_out = [NumberExample { prediction: 30.0, outcome: 33.75 }]
  for setting in ["1,000", "1"] {
    step = read_step(setting) else {
      Console.print("{setting} isn't a step")  // 1,000 isn't a step
      continue
    }

    minutes = RangePredictor.calibrate(held_out, 0.5, step: step)
    Console.print("{minutes.predict(45.5)}")  // 41 to 50
  }
}
```

If there may be no step, keep it in a `StepChoice`, as in `var step: StepChoice = none`. A `Step?` won't do, since its none may be a refusal.

These slips do compile, so avoid them:
- **`read_step(text) else none` turns a bad step into no step.** So does `try read_step(text)` in a function that returns a `StepChoice`, and so does either with `Step.of`.
- **An unchecked decimal panics** if it's a bad coverage or step, and so does passing `setting.map(read_step)` for a bad text.

## The limits of floats
- **Errors that are equal as decimals needn't tie as floats.** With a cutoff of 0.7, the range around 0.2 ends at 0.8999999999999999, and misses 0.9. The coverage still holds. If such ties matter, pass whole numbers, such as cents.
- **Only a tie with the cutoff is sure to be covered.** An outcome that's exactly as far off as a held-out one, but from another prediction, may miss by rounding. Calibrated on a prediction of 0.1 whose outcome was 1.1, the range around 1.1 starts at 0.10000000000000009, and misses 0.1.
- **A spread may widen a range by a few floats,** since dividing and multiplying by it both round up.
- **Float noise may cost a whole step.** With a step of 0.01, a high end of 0.1 + 0.2, which is 0.30000000000000004, becomes 0.31. With prices in dollars and that step, about three ranges in ten were too wide. With no spreads, passing whole cents avoids it.
- **An end with more digits than a float holds may not print as its multiple.** A multiple is the float that you'd get by writing that decimal, so it prints as 0.35 and never as 0.35000000000000003. But 1000000000000000.25 prints as 1000000000000000.2.
- **A negative size or total that's too large for a float stops at the lowest finite one.** So any unbounded range still makes its tally print "unbounded".

## What's proved
These hold for every call that returns, in every shape and with any spreads or step unless they say otherwise. Each says where its claims are.
- **The coverage holds** (laws/coverage.stet). Take any examples, leave each out in turn, and calibrate on the rest. At least the share that you asked for are in their range or set. With separate ends, neither side takes more than half of the misses that you allowed.
- **The rank is exact** (coverage.stet, cutoff.stet and each `calibrate`), and each cutoff is the score at that rank. `examples_needed` and `has_too_few_examples` are exact too.
- **Too few examples give an unbounded range or every label** (laws/too_few.stet, ranges.stet). `is_unbounded` is true just when a range runs from minus infinity to infinity.
- **Higher coverage never shrinks a range, removes a label or lowers the mean size of ranges** (laws/higher_coverage.stet), given the same examples. That goes for an audit's overall mean and each group's, and neither is ever a NaN.
- **With `:per_group`, each group stands alone** (laws/groups.stet). These rules hold in each group, by its own examples. Other groups' examples never change its range or set.
- **Only an outlier misses** (laws/outliers.stet). A label is left out just when enough held-out true labels had more weight. With no step, a finite outcome misses its range just when, on one side, enough held-out scores would each be too small a cutoff to cover it. "Enough" means at least as many as the rank.
- **A range isn't padded** (laws/padding.stet, range_predictor.stet, scores.stet, rounding.stet). Before any step, an end is the prediction plus or minus its cutoff, which is first multiplied by any spread. Working out an error, dividing by a spread and multiplying by one each give the usual float answer, or the next float up.
- **A step never loses a covered outcome** (laws/steps.stet). Each end moves outward to the closest multiple, and stays where it is if it's a multiple or infinite. A finite end stays finite, no end is -0, and no cutoff changes.
- **A forgotten spread never gets a range or an audit** (laws/spreads.stet).
- **A set's labels are in rising order** (labels.stet), and none is there twice.
- **An audit counts what `predict` would have told you** (audit.stet, range_audit.stet, labels.stet). It counts each example once overall and once in its group, and lists no other groups. It adds up the sizes in order, stopping each size and total at the lowest float, and any unbounded range makes the total infinite. `rate()` and `mean_size()` divide by the count. For ranges, `below` counts the outcomes under the low end, and `below`, `above` and `covered` add up to the count.
- **The faults under [Bad input](#bad-input) are refused, and nothing else is** (each `calibrate`, `predict` and `audit`, and `cutoff_of`). A failure names the first bad example and its fault. If only some held-out examples have spreads, those that differ from the first are the bad ones.

`predict`, `audit`, `cutoff_of` and calibrating label sets are proved never to panic (laws/panics.stet). For calibrating ranges, that's proved only with a good step or none, no spreads, and held-out predictions and outcomes within 1e59 of zero. No index, sum or division in the package can panic, whatever the numbers. None of that covers running out of memory.

### Where the proofs stop
- They count examples, and don't speak of chance. The share that's covered when left out is a new example's chance only if it's [drawn like the held-out ones](#what-the-coverage-means).
- They say which floats are subtracted, added, multiplied or divided, but not how far that is from the exact answer.
- The proof of coverage for ranges relies on a rule that's checked on every call of `calibrate`. Each held-out example has to be in its own range if its score were the cutoff, or the call panics. With spreads or with numbers beyond 1e59, that the check passes is only tested, at every scale of float.

## What's only tested
- The defaults are `:pooled`, `:symmetric`, no spread, no step and the group "".
- Dividing or multiplying by a spread gives the smallest float that's at least the exact answer, so exact arithmetic gives exact ends.
- At every scale, a step's multiples are the floats that you'd get by writing their decimals, and every float where floats are further apart than the step.
- A program that hands on what `read_step` or `Step.of` returns, without handling a refusal, doesn't compile.
- A range's low end is never above its high end. If it were, the proofs would count an outcome between them only as below.

The order of an audit's groups, reading a coverage or a step, and all printed text, including each fault's words, are also only tested.

To work on the package, see AGENTS.md for where its code, laws and tests go.
