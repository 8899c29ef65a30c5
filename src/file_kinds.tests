import ./model
import ./samples

test "recipes and photos are known by their very first bytes" {
  expect kind_of("PPR1") == some(:recipe)
  expect kind_of(each("P2", "P5", "P25 and anything")) == some(:photo)
  expect kind_of(each("P", "PPR", "PPR2", "P6 1 1 255", " P2", "\u{feff}PPR1", "#\nP5")) is none
}

test "a list is known by its first word outside comments, if it has one" {
  before = each("", "\u{feff}", " \t\r\n", "# P2\r\n\n#\n", "\u{feff}# chin\n  ")
  expect kind_of(before + each("", "repair", "scratch 1", "repair# x", "repair\r\n")) == some(:list)
  expect kind_of(before + each("repairs", "Repair", "rep#\nair", "a repair", " \u{feff}")) is none
}

test "the model agrees, and no beginning that shows a kind shows the wrong one" {
  for seed in 0..3000 {
    file = samples.random_file(u64(seed))
    expect (kind_of(file) == some(:list)) == model.looks_like_a_list(file)
    for cut in 0..20 {
      start = file[..max(file.size - cut, 0)]
      if shows_kind(start) { expect kind_of(start) == kind_of(file) }
    }
  }
}
