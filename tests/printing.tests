// Reads back each number that the package prints, and compares it with the number that it's for.
import conformal { Range, Tally }
import random

// Returns a few positive floats at each exponent, since a model may work in any unit.
fn sizes_at_every_scale() -> List<F64> {
  var rng = random.new(1), sizes = List<F64>()
  for exponent in -1074..=1023 {
    for _ in 0..5 { sizes.push((1.0 + rng.float()).ldexp(exponent)) }
  }

  sizes
}

test "a printed mean size is within 5% of the real one, at every scale" {
  for size in sizes_at_every_scale() {
    text = "{Tally { example_count: 1, covered: 1, total_size: size }}"
    printed = text.words().last()?.to_float() else panic("a tally ends with its mean size")
    expect 0.95 <= printed / size <= 1.05
  }
}

// Returns the floats around each power of ten, and around where two digits round up to it.
fn sizes_near_a_carry() -> List<F64> {
  var sizes = List<F64>()
  for exponent in -105..=0 {
    for digits in 994..=1001 {
      middle = F64.from_decimal(digits, exponent)
      sizes.extend([middle.nextafter(0.0), middle, middle.nextafter(F64.infinity())])
    }
  }

  sizes
}

fn printed_size(total_size: F64, example_count: Size = 1) -> Text {
  text = "{Tally { example_count, covered: 0, total_size }}"
  text.words().last() else panic("a tally ends with its mean size")
}

test "a size has two places, or under 0.1 exactly two significant digits, and is the nearest such" {
  for size in sizes_at_every_scale() + sizes_near_a_carry() {
    text = printed_size(size)
    if text.has('e') {
      expect size < 1e-99 and text.to_float() == size
      continue
    }

    [_, places] = text.split('.').list() else panic("a size has one point")
    digits = places.to_int() else panic("its places are digits")
    expect if size < 0.1 { 10 <= digits <= 99 } else { places.size == 2 }
    expect text == size.to_fixed(places.size)

    // "0.10" would pass all of that for 0.096 too, but it's only the nearest from 0.0995 on.
    expect size >= F64.from_decimal(995, -places.size - 2)
  }
}

test "a size that's too small for 100 places keeps its exponent, even if it would carry" {
  expect printed_size(9.96e-100) == "9.96e-100"
  expect printed_size(1e-99) == "0.{"0".repeat(98)}10"
}

test "a negative size prints as its positive does, after a minus sign" {
  for size in sizes_at_every_scale() + sizes_near_a_carry() {
    expect printed_size(-size) == "-{printed_size(size)}"
  }
}

test "a size of zero has no sign, even if it's a negative mean that's too small for a float" {
  expect printed_size(each(0.0, -0.0, -5e-324), 3) == "0.00"
}

test "a printed range has its exact ends, at every scale" {
  for size in sizes_at_every_scale() {
    range = Range { low: -size / 3.0, high: size }
    text = "{range}"
    expect text.words().filter_map(word => word.to_float()) == [range.low, range.high]
  }
}

test "a printed percentage is the most tenths that the rate reaches" {
  for example_count in 1..=200 {
    for covered in 0..=example_count {
      text = "{Tally { example_count, covered, total_size: 0.0 }}"
      [_, percent, _] = text.split_in(ascii_set("(%")).list() else panic("it has one percentage")
      tenths = percent.replace(".", "").to_int() else panic("a percentage is a number")
      expect tenths * example_count <= covered * 1000 < (tenths + 1) * example_count
    }
  }
}
