import random

// Returns the lines that are chosen in a list which has a repair on each of lines 1 to 12 but 5.
fn chosen_by(text: Str) -> List<Int> {
  repairs = "repair 0,0 1x1 from ?\n"
  job = jobs.parse("{repairs.repeat(4)}scratch 0,0 1x1\n{repairs.repeat(7)}", 1, 1)
  selected = select(job, parse(text) else panic("the lines are well formed"))
  selected.repairs.filter(repair => not repair.is_skipped).map(repair => repair.line)
}

test "numbers and ranges choose their lines, with both ends" {
  expect chosen_by("3") == [3]
  expect chosen_by("3,7-9,12") == [3, 7, 8, 9, 12]
  expect chosen_by("4-4,000000000000000000000010") == [4, 10]
}

test "order, repeats and overlaps make no difference" {
  expect chosen_by(each("6-9", "9,8,7,6,6", "8-9,6-8", "6-9,7", "6,6-9,6-7")) == [6, 7, 8, 9]
}

test "a line that has no repair, or is past the end, chooses nothing" {
  expect chosen_by("5,13,999999999") == []
  expect chosen_by("11-999999999,4-5") == [4, 11, 12]
}

test "any mix of ranges chooses just the lines that one of them has" (seed: u64) {
  var rng = random.new(seed), parts = List<Text>(), wanted = Set<Int>()
  for _ in 0..=rng.below(5) {
    first = 1 + rng.below(14)
    last = first + rng.below(1 + rng.below(8))
    parts.push(if first == last { "{first}" } else { "{first}-{last}" })
    for line in first..=last { wanted.add(line) }
  }

  expect chosen_by(parts.join(",")) == wanted.keys().filter(it => it != 5 and it <= 12).sorted()
}

test "anything else is refused" {
  for text in ["", ",", "3,", ",3", "3,,4", "-", "3-", "-3", "1-2-3", "1--2", "3-2", "6,3-2"] {
    expect parse(text) is none
  }

  for text in ["0", "0-3", "1000000000", "1-1000000000", "18446744073709551617"] {
    expect parse(text) is none
  }

  for text in [" 3", "3 ", "3\n", "3, 4", "3 - 4", "+3", "1-+3", "1_0", "3.0", "0x3", "\u{663}"] {
    expect parse(text) is none
  }
}

test "lines read back from their text" {
  lines = parse("12,3,7-9") else panic("the lines are well formed")
  expect Lines.read("{lines}") == lines
}
