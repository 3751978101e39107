// Reads back each number that the package prints, and compares it with the number that it's for.
import conformal { Range, Tally }
import random

// Returns a few positive floats at each exponent, since a model may work in any unit.
fn sizes_at_every_scale() -> List<F64> {
  var rng = random.new(1), sizes = List<F64>()
  for exponent in -1074..=1023 {
    for _ in 0..5 { sizes.push((1.0 + rng.float()).ldexp(exponent)) }
  }

  sizes
}

test "a printed mean size is within 5% of the real one, at every scale" {
  for size in sizes_at_every_scale() {
    text = "{Tally { example_count: 1, covered: 1, total_size: size }}"
    printed = text.words().last()?.to_float() else panic("a tally ends with its mean size")
    expect 0.95 <= printed / size <= 1.05
  }
}

test "a printed range has its exact ends, at every scale" {
  for size in sizes_at_every_scale() {
    range = Range { low: -size / 3.0, high: size }
    text = "{range}"
    expect text.words().filter_map(word => word.to_float()) == [range.low, range.high]
  }
}

test "a printed percentage is the most tenths that the rate reaches" {
  for example_count in 1..=200 {
    for covered in 0..=example_count {
      text = "{Tally { example_count, covered, total_size: 0.0 }}"
      [_, percent, _] = text.split_in(ascii_set("(%")).list() else panic("it has one percentage")
      tenths = percent.replace(".", "").to_int() else panic("a percentage is a number")
      expect tenths * example_count <= covered * 1000 < (tenths + 1) * example_count
    }
  }
}
