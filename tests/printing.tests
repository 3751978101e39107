// Tests how tallies and ranges are printed, by cases and by reading the numbers back.
import conformal { Range, RangePredictor, Tally }
import random
import ../helpers { example }

test "a tally prints its counts, rate and mean size" {
  tally = Tally { example_count: 3, covered: 2, total_size: 4.0 }
  expect "{tally}" == "2 of 3 covered (66.6%), mean size 1.33"
  expect "{Tally { ..tally, total_size: F64.infinity() }}".ends_with("mean size unbounded")
  expect "{Tally { example_count: 0, covered: 0, total_size: 0.0 }}" == "no examples"
}

test "a tally with a miss never prints as 100%" {
  expect "{Tally { example_count: 4023, covered: 4022, total_size: 0.0 }}".contains("(99.9%)")
}

test "a printed percentage is the most tenths that the rate reaches" {
  for example_count in 1..=200 {
    for covered in 0..=example_count {
      text = "{Tally { example_count, covered, total_size: 0.0 }}"
      [_, percent, _] = text.split_in(ascii_set("(%")).list() else panic("it has one percentage")
      tenths = percent.replace(".", "").to_int() else panic("a percentage is a number")
      expect tenths * example_count <= covered * 1000 < (tenths + 1) * example_count
    }
  }
}

fn printed_size(total_size: F64, example_count: Size = 1) -> Text {
  text = "{Tally { example_count, covered: 0, total_size }}"
  text.words().last() else panic("a tally ends with its mean size")
}

test "narrow ranges aren't printed as having no width" {
  predictor = RangePredictor.calibrate([example(0.0, 0.002)], 0.5)
  expect "{predictor.audit([example(0.0, 0.001)]).overall}"
    == "1 of 1 covered (100.0%), mean size 0.0040"
}

test "a size only gets more than two decimal places if it needs them" {
  expect [0.0, 12.0, 0.1, 0.094, 0.01, 0.006, 2.5e-200].map(size => printed_size(size))
    == ["0.00", "12.00", "0.10", "0.094", "0.010", "0.0060", "2.5e-200"]
}

test "ten cents print alike, on whichever side of 0.1 their float is" {
  cents = RangePredictor.calibrate([example(0.0, 0.048)], 0.5, step: 0.01)
  price = each(19.99, 0.3)
  expect "{cents.audit([example(price, price)]).overall}"
    == "1 of 1 covered (100.0%), mean size 0.10"
}

test "a size keeps its sign, and its two digits or places where rounding carries" {
  (size, printed) = each(
    (0.0996, "0.10"),
    (0.0994, "0.099"),
    (0.096, "0.096"),
    (0.00996, "0.010"),
    (0.000999, "0.0010"),
    (-0.05, "-0.050"),
    (-0.0996, "-0.10"),
    (0.996, "1.00"),
    (99.996, "100.00"),
    (-0.996, "-1.00"),
  )
  predictor = RangePredictor.calibrate([example(0.0, size)], 0.5, shape: :upper_bound)
  text = "{predictor.audit([example(0.0, 0.0)]).overall}"
  expect text.words().last() == printed
}

// Returns a few positive floats at each exponent, since a model may work in any unit.
fn floats_at_every_scale() -> List<F64> {
  var rng = random.new(1), floats = List<F64>()
  for exponent in -1074..=1023 {
    for _ in 0..5 { floats.push((1.0 + rng.float()).ldexp(exponent)) }
  }

  floats
}

// Returns the floats around each power of ten, and around where two digits round up to it.
fn sizes_near_a_carry() -> List<F64> {
  var sizes = List<F64>()
  for exponent in -105..=0 {
    for digits in 994..=1001 {
      middle = F64.from_decimal(digits, exponent)
      sizes.extend([middle.nextafter(0.0), middle, middle.nextafter(F64.infinity())])
    }
  }

  sizes
}

test "a size has two places, or under 0.1 exactly two significant digits, and is the nearest such" {
  for size in floats_at_every_scale() + sizes_near_a_carry() {
    text = printed_size(size)
    if text.has('e') {
      expect size < 1e-99 and text.to_float() == size
      continue
    }

    [_, places] = text.split('.').list() else panic("a size has one point")
    digits = places.to_int() else panic("its places are digits")
    expect if size < 0.1 { 10 <= digits <= 99 } else { places.size == 2 }
    expect text == size.to_fixed(places.size)

    // "0.10" would pass all of that for 0.096 too, but it's only the nearest from 0.0995 on.
    expect size >= F64.from_decimal(995, -places.size - 2)
  }
}

test "a size that's too small for 100 places keeps its exponent, even if it would carry" {
  expect printed_size(9.96e-100) == "9.96e-100"
  expect printed_size(1e-99) == "0.{"0".repeat(98)}10"
}

test "a negative size prints as its positive does, after a minus sign" {
  for size in floats_at_every_scale() + sizes_near_a_carry() {
    expect printed_size(-size) == "-{printed_size(size)}"
  }
}

test "a size of zero has no sign, even if it's a negative mean that's too small for a float" {
  expect printed_size(each(0.0, -0.0, -5e-324), 3) == "0.00"
}

test "a printed range has its exact ends, at every scale" {
  for high in floats_at_every_scale() {
    range = Range { low: -high / 3.0, high }
    text = "{range}"
    expect text.words().filter_map(word => word.to_float()) == [range.low, range.high]
  }
}
