fn numbers_in(values: [Text]) -> List<Int> { unpacked(values).map(thing => Int(thing)).sorted() }

expect packed([ThingId(9), ThingId(7)]) == ["7.BQ"]
expect numbers_in(["7.BQ", "2", "9"]) == [2, 7, 9]
expect numbers_in(["", "lamp", "7.", "7.!", ".BQ"]) == []
expect numbers_in(["{Int.max_value()}._w"]) == [Int.max_value()]

type Number = Int where 1 <= it <= 6_000

test "any things read back the same, in a character for every six numbers" (numbers: List<Number>) {
  values = packed(numbers.map(number => ThingId(number)))
  expect numbers_in(values) == Set.of(numbers).map(number => Int(number)).sorted()
  expect values.join("").size <= 6 + 6_000 / 6
}
