# conformal
Turns any model's single guess into a range, or a set of labels, that's right as often as you ask. You pass it predictions and true outcomes that the model wasn't trained on. It scores how wrong each was and picks a cutoff by rank, which is known as split conformal prediction. It never calls the model, and uses no ports.

## Start here
In your project, run `stet add DIR stats/conformal`, where DIR is this folder. Then:

```stet
import stats/conformal { LabelExample, LabelPredictor, NumberExample, RangePredictor }

fn main() {
  held_out = [
    NumberExample { prediction: 30.0, outcome: 33.0, group: "city" },
    NumberExample { prediction: 25.0, outcome: 24.0, group: "city" },
    NumberExample { prediction: 40.0, outcome: 36.0, group: "city" },
    NumberExample { prediction: 20.0, outcome: 22.0, group: "city" },
    NumberExample { prediction: 50.0, outcome: 70.0, group: "country" },
  ]
  minutes = RangePredictor.calibrate(held_out, 0.8, :per_group)
  Console.print("{minutes.predict(45.0, "city")}")  // 41 to 49
  Console.print("{minutes.predict(45.0, "country")}")  // unbounded

  audit = minutes.audit([
    NumberExample { prediction: 35.0, outcome: 37.0, group: "city" },
    NumberExample { prediction: 28.0, outcome: 34.0, group: "city" },
  ])
  Console.print("{audit.overall}")  // 1 of 2 covered (50.0%), mean size 8.00

  sightings = [
    LabelExample { weights: [0.9, 0.05, 0.05], label: 0 },
    LabelExample { weights: [0.6, 0.3, 0.1], label: 1 },
    LabelExample { weights: [0.1, 0.2, 0.7], label: 2 },
  ]
  birds = LabelPredictor.calibrate(sightings, 0.75)
  Console.print("{birds.predict([0.5, 0.1, 0.4])}")  // [0, 2]
}
```

demo/main.stet is a larger program. It shows a pooled range that covers 91% overall but only 54% of a hard group, and how `:per_group` mends that.

## Shapes
`calibrate` takes a shape, as in `RangePredictor.calibrate(trips, 0.8, shape: :upper_bound)`. Say that nine trips were each predicted at 30 minutes, and took 28, 29, 30, 31, 32, 34, 37, 42 and 50.

| Shape | Choose it when | At 0.8, 40 gets | Examples needed for 0.9 |
|-|-|-|-|
| `:symmetric`, the default | Errors are about as large either way, or examples are scarce. | 28 to 52 | 9 |
| `:separate_ends` | Errors are lopsided or the model is biased, and both ends matter. Each side takes at most half of the misses. | 38 to 60 | 19 |
| `:upper_bound` | You only need "at most this much", as when you plan stock. | -Infinity to 52 | 9 |
| `:lower_bound` | You only need "at least this much". | 39 to Infinity | 9 |

An upper end's error is the outcome minus the prediction, with its sign, and a lower end's is the reverse. So a cutoff may be negative, and a biased model's range may leave out its own prediction. Choose the shape before you look at the held-out outcomes.

### The size of a bound
In an audit, an upper bound's size is the bound minus the prediction, and a lower bound's is the prediction minus the bound, after any step. It keeps its sign, so an upper bound of 96 for a prediction of 100 has a size of -4, and a tighter bound has a lower one.

**This size compares bounds around the same predictions, and can't rank two models.** A model that adds 10 to every prediction gets the same upper bounds, with sizes that are 10 lower.

A negative size or total that's too large for a float stops at the lowest finite one. Any unbounded range makes its tally print "unbounded".

## Spreads
If some predictions are less sure than others, give each a `spread`: your guess at the size of its error, such as a standard deviation or the price itself. A score is then the error divided by the spread, and a new range's margin is the cutoff times its own spread. That works in every shape, pooled or per group.

```stet
import stats/conformal { NumberExample, RangePredictor }

fn main() {
  held_out = [
    NumberExample { prediction: 100.0, outcome: 110.0, spread: 10.0 },
    NumberExample { prediction: 200.0, outcome: 190.0, spread: 20.0 },
    NumberExample { prediction: 400.0, outcome: 480.0, spread: 40.0 },
    NumberExample { prediction: 80.0, outcome: 68.0, spread: 8.0 },
  ]
  prices = RangePredictor.calibrate(held_out, 0.6)
  Console.print("{prices.predict(1000.0, spread: 100.0)}")  // 850 to 1150
  Console.print("{prices.predict(20.0, spread: 2.0)}")  // 17 to 23

  at_most = RangePredictor.calibrate(held_out, 0.6, shape: :upper_bound)
  Console.print("{at_most.predict(1000.0, spread: 100.0)}")  // -Infinity to 1100
}
```

- **Spreads, like predictions, mustn't be fitted to the held-out outcomes.** Work them out from what you'd know before the outcome, in the same way for held-out and new data. A poor guess then still gets the coverage on average, but its ranges fit less well.
- A spread has to be positive and finite, or the call fails with `:bad_spread`, or `:not_a_number` for a NaN.
- The held-out examples all have one or none has, and predictions and audits have to match them. Otherwise the call fails with `:missing_spread` or `:unexpected_spread`.
- Dividing and multiplying by a spread both round up. That leaves an exact end as it is, and may widen another by a few floats.

## Round numbers
Give `calibrate` a `step`, such as 1 for minutes, 0.01 for cents or 1000 for house prices, and each finite end is a whole multiple of it. That works in every shape, with or without spreads, pooled or per group.

```stet
import stats/conformal { NumberExample, RangePredictor }

fn main() {
  held_out = [NumberExample { prediction: 30.0, outcome: 33.75 }]
  exact = RangePredictor.calibrate(held_out, 0.5)
  Console.print("{exact.predict(45.5)}")  // 41.75 to 49.25

  minutes = RangePredictor.calibrate(held_out, 0.5, step: 1)
  Console.print("{minutes.predict(45.5)}")  // 41 to 50

  costs = [NumberExample { prediction: 0.0, outcome: 0.048 }]
  cents = RangePredictor.calibrate(costs, 0.5, step: 0.01)
  Console.print("{cents.predict(0.3)}")  // 0.25 to 0.35
}
```

- **The low end goes down and the high end goes up,** even if the other multiple is nearer, so that you keep your coverage. A coarse step gives wider ranges, which may cover more than you asked for. Audits count and size the rounded ranges.
- A `Step` is an exact decimal, above 0 and at most 1,000,000,000, with up to six places. Any other literal doesn't compile.
- A multiple is the float that you'd get by writing that decimal, so it prints as 0.35 and never as 0.35000000000000003 or -0. Where floats are further apart than the step, each counts as a multiple. An end with more digits than a float holds may not print as its multiple's decimal: 1000000000000000.25 prints as 1000000000000000.2.
- An end that's already a multiple stays where it is, but one that's just a float past it moves out to the next. With a step of 0.01, a high end of 0.1 + 0.2, which is 0.30000000000000004, becomes 0.31. So **float noise may cost a whole step:** with prices in dollars and a step of 0.01, about three ranges in ten were too wide. With no spreads, passing whole cents avoids it.
- Predictions, outcomes, spreads and cutoffs aren't rounded.

### A step that's only known as the program runs
Use `read_step(text)` or `Step.of(decimal)`. Each returns none for a bad step, and handing that straight to `calibrate` doesn't compile, so say what should happen:

```stet
import stats/conformal { NumberExample, RangePredictor, read_step }

fn main() {
  held_out = [NumberExample { prediction: 30.0, outcome: 33.75 }]
  for setting in ["1", "1,000"] {
    step = read_step(setting) else {
      Console.print("{setting} isn't a step")  // 1,000 isn't a step
      continue
    }

    minutes = RangePredictor.calibrate(held_out, 0.5, step: step)
    Console.print("{minutes.predict(45.5)}")  // 41 to 50
  }
}
```

- If there may be no step, keep it in a `StepChoice`, which takes a step or none, as in `var step: StepChoice = none`. A `Step?` won't do, since its none may be a refusal.
- **Don't write `read_step(text) else none`,** or the same with `Step.of`. That compiles, and turns a bad step into no step.
- **Don't pass an unchecked decimal, or `setting.map(read_step)`.** Those compile too, and panic if the step is bad.

## The calls
| Call | What it does |
|-|-|
| `RangePredictor.calibrate(examples, coverage, grouping = :pooled, shape = :symmetric, step = none)` | Learns from a model that guesses a number. A score is the error, divided by the spread if there is one. |
| `LabelPredictor.calibrate(examples, coverage, grouping = :pooled)` | Learns from a model that gives each label a weight, such as a probability, a logit or votes. A label is its position from 0, and a score is minus its weight. |
| `predict(prediction, group = "", spread = none)` | Returns a `Range`, with `low`, `high`, `has(outcome)`, `width()` and `is_unbounded()`. Both ends are included. |
| `predict(weights, group = "")` | Returns the labels that have enough weight, in rising order. There may be none. |
| `audit(examples)` | Returns an `overall` tally, and one for each of the `groups`, even if they were pooled. Each has `covered`, `example_count`, `rate()` and `mean_size()`. For ranges, `below` and `above` count the misses on each side. A set's size is its number of labels, and a range's is its width, unless it's [one-sided](#the-size-of-a-bound). |
| `cutoff(group = "")` | Returns the cutoff's `score`, `rank` and `example_count`, and whether it `has_too_few_examples()`. With separate ends, it's the upper end's. |
| `lower_cutoff(group = "")`, `upper_cutoff(group = "")` | Return the cutoff for that end of a range, or none if the shape leaves it open. |
| `cutoff_of(scores, coverage)` | Picks a cutoff from scores of your own, where higher is worse. |
| `rank(example_count, coverage, shape = :symmetric)` | Returns ⌈(example_count + 1) × coverage⌉. Separate ends take (1 + coverage) / 2 in place of the coverage. |
| `examples_needed(coverage, shape = :symmetric)` | Returns the fewest that aren't too few, such as 19 for 0.95, or none for 1. |
| `read_coverage(text)` | Reads a coverage such as "0.95", or returns none. A coverage is an exact decimal and not a float. |
| `read_step(text)` | Reads a step such as "0.01", or returns none. `Step.of(decimal)` does the same for a `Millionths`, which is any decimal with six places. |

`calibrate`, `audit` and `cutoff_of` fail with a `BadExample`, which has the first bad one's `index` and its `fault`. `predict` fails with just the `Fault`.

## What the coverage means
- **New data has to be drawn like the held-out data,** and the model mustn't have been trained or tuned on either. The package can't check that. An audit of later data shows when it has stopped being true.
- **It's an average** over both the held-out and the new data, so an audit lands a little above or below it by chance. At 90%, with 1,000 examples of each, it usually lands within three points.
- **With `:pooled` it's also an average over the groups.** With `:per_group` it holds in each, and each needs enough examples of its own.
- **Errors that are equal as decimals needn't tie as floats.** With a cutoff of 0.7, the range around 0.2 ends at 0.8999999999999999, and misses 0.9. The coverage still holds. If such ties matter, pass whole numbers, such as cents.
- **A tie means a tie with the cutoff.** An outcome that's exactly as far off as a held-out one, but from another prediction, may miss by rounding. Calibrated on a prediction of 0.1 whose outcome was 1.1, the range around 1.1 starts at 0.10000000000000009, and misses 0.1.
- **Calibrate again if a model's labels change.** The number of weights isn't checked against the held-out examples, so a label that's added or dropped goes unnoticed.

## What's proved
These hold for every call that returns, in every shape and with any spreads or step unless they say otherwise. The laws that span several calls are in proved.stet.
- **The coverage holds.** Take any examples, leave each out in turn, and calibrate on the rest. At least the share that you asked for are in their range or set. With separate ends, neither side takes more than half of the misses that you allowed.
- **The rank is exact.** With n examples it's ⌈(n + 1) × coverage⌉, or ⌈(n + 1) × (1 + coverage) / 2⌉ for separate ends, and each cutoff is the score at that rank. `examples_needed` and `has_too_few_examples` are exact too.
- **Too few examples give an unbounded range or every label.** `is_unbounded` is true just when a range runs from minus infinity to infinity.
- **Higher coverage never shrinks a range or removes a label,** given the same examples.
- **Higher coverage never lowers the mean size of ranges** in an audit of the same examples, overall or in a group. That mean is never a NaN, and any unbounded range makes it infinite.
- **With `:per_group`, each group stands alone.** These rules hold in each group, by its own examples. Other groups' examples never change its range or set.
- **Only an outlier misses.** A label is left out just when enough held-out true labels had more weight. With no step, a finite outcome misses its range just when, on one side, enough held-out scores would each be too small a cutoff to cover it. "Enough" means at least as many as the rank.
- **A range isn't padded.** Before any step, an end is the prediction plus or minus its cutoff, which is first multiplied by the spread if there is one. Working out an error, dividing by a spread and multiplying by one each give the usual float answer, or the next float up.
- **A step never loses a covered outcome.** Each end moves outward to the closest multiple, and stays where it is if it's a multiple or infinite. A finite end stays finite, no end is -0, and no cutoff changes. That those multiples are the round decimals that you asked for is only tested.
- **A set's labels are in rising order,** and none is there twice.
- **An audit counts what `predict` would have told you.** It counts each example once overall and once in its group, and lists no other groups. It adds up the sizes of those ranges or sets in order, stopping each size and total at the lowest finite float, and `rate()` and `mean_size()` divide by the count. For ranges, `below` counts the outcomes under the low end, and `below`, `above` and `covered` add up to the count.
- **A forgotten spread never gets a range or an audit.** The held-out examples and the new ones all have one, or none has.
- **Bad input is refused, and nothing else is.** For `calibrate`, `predict` and `audit`, that's a NaN, an infinite prediction or outcome, a spread that's forgotten, zero, negative or infinite, or a true label that isn't a position in its weights. For `cutoff_of`, it's a NaN. A failure names the first bad example and its fault, but if only some have spreads, which kind counts as bad is only tested.

`predict`, `audit`, `cutoff_of` and calibrating label sets are proved never to panic. For calibrating ranges, that's proved only with a good step or none, no spreads, and held-out predictions and outcomes of at most 1e59 in size. No index, sum or division in the package can panic, whatever the numbers. None of that covers running out of memory.

### Where the proofs stop
- They count examples, and don't speak of chance. The share that's covered when left out is a new example's chance only if it's drawn like the held-out ones, which is up to you.
- They go by float arithmetic. They say which floats are subtracted, added, multiplied or divided, but not how far that is from the exact answer.

## What's checked on every call
- Calibrating ranges checks that each held-out example would be in its own range if its score were the cutoff, and panics if rounding has lost it. The proof of coverage relies on that check. With spreads or with numbers above 1e59 in size, that it passes is only tested, at every scale of float.
- A coverage is above 0 and at most 1, and a step is above 0 and at most 1,000,000,000. Any other literal doesn't compile, but passing a computed decimal that's out of range panics. `read_coverage`, `read_step`, `Coverage.of` and `Step.of` return none instead.
- A step that was refused inside an optional, as by `setting.map(read_step)`, makes `calibrate` panic.

## What's only tested
- The defaults, which are `:pooled`, `:symmetric`, no spread, no step and the group "".
- That dividing or multiplying by a spread gives the smallest float that's at least the exact answer, and so that exact arithmetic gives exact ends.
- Which floats are a step's multiples: those that you'd get by writing their decimals, and every float where floats are further apart than the step. That's tested at every scale.
- That a program which hands on what `read_step` or `Step.of` returns, without handling a refusal, doesn't compile.
- That the first example decides whether the rest should have spreads.
- That a range's low end is never above its high end. If it were, the proofs would count an outcome between them only as below.
- The order of an audit's groups, reading a coverage or a step, and all printed text, including each fault's words.
