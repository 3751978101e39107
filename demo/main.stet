// A program that uses the package, with made-up data in place of two real models. One guesses how
// many minutes a delivery takes, and is much worse in the country. The other names birds.
import conformal { Grouping, LabelExample, LabelPredictor, NumberExample, RangePredictor }
import random { Rng }

const birds: List<Text> = ["gull", "tern", "heron"]

fn main() {
  var rng = random.new(1)
  show_ranges(edit rng)
  show_label_sets(edit rng)
}

fn show_ranges(edit rng: Rng) {
  held_out = List.filled_by(5000, _ => delivery(edit rng))
  later = List.filled_by(5000, _ => delivery(edit rng))
  for grouping in Grouping.all {
    // This audits the unrounded ranges, since rounding outward would flatter the coverage.
    audit = RangePredictor.calibrate(held_out, 0.9, grouping).audit(later)
    Console.print("Deliveries at 90%, {grouping.name}: {audit.overall}")

    whole_minutes = RangePredictor.calibrate(held_out, 0.9, grouping, step: 1)
    for area, tally in audit.groups {
      Console.print("  {area}: 45 becomes {whole_minutes.predict(45.0, area)}; {tally}")
    }
  }
}

fn show_label_sets(edit rng: Rng) {
  held_out = List.filled_by(5000, _ => sighting(edit rng))
  later = List.filled_by(5000, _ => sighting(edit rng))
  predictor = LabelPredictor.calibrate(held_out, 0.9)
  Console.print("Birds at 90%: {predictor.audit(later).overall}")
  for weights in [[0.9, 0.07, 0.03], [0.5, 0.45, 0.05]] {
    names = predictor.predict(weights).map(label => birds[label])
    Console.print("  {weights} becomes {names.join(" or ")}")
  }
}

fn delivery(edit rng: Rng) -> NumberExample {
  (group, noise) = if rng.chance(0.8) { ("city", 2.0) } else { ("country", 10.0) }
  prediction = 40.0 + 20.0 * rng.float()
  NumberExample { prediction, outcome: prediction + noise * rng.normal(), group }
}

fn sighting(edit rng: Rng) -> LabelExample {
  label = rng.below(birds.size)
  odds =
    List.filled_by(birds.size, bird => (rng.normal() + if bird == label { 1.5 } else { 0.0 }).exp())
  total = odds.sum()
  LabelExample { weights: odds.map(each => each / total), label }
}
