test "every way of asking agrees about a word's plurals" {
  (singular, expected): (Text, List<Text>) = each(
    ("name", ["names"]),
    ("tax", ["taxs", "taxes"]),
    ("batch", ["batchs", "batches"]),
    ("class", ["classs", "classes"]),
    ("city", ["citys", "cities"]),
  )

  (stem, last) = (singular[..singular.size - 1], singular[singular.size - 1])
  expect tails_of(last).map(tail => stem + tail.utf8_lossy()) == [singular] + expected
  expect may_drop(last) == expected.any(plural => not plural.starts_with(singular))
  expect expected.all(plural => fixed_letters(plural) == fixed_letters(singular))

  for ending in ["", "s", "es", "ies", "x"] {
    expect is_plural(stem + ending, singular) == expected.has(stem + ending)
    expect is_plural(singular + ending, singular) == expected.has(singular + ending)
    expect is_ending(ending.upper_ascii(), singular.upper_ascii())
      == expected.has(singular + ending)
  }
}
