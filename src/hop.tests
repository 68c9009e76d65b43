const aliases: List<Text> = ["AREA", "WIDE2"]

test "the number after a dash is a count only for an alias" {
  expect parse("AREA-3", aliases) == :alias("AREA", 3)
  expect parse("WIDE2-0", aliases) == :alias("WIDE2", 0)
  expect parse("AREA", aliases) == :alias("AREA", none)
  expect parse("K1ABC-3", aliases) == :station("K1ABC-3")
  expect parse("K1ABC", aliases) == :station("K1ABC")
}

test "a malformed hop is refused" {
  expect parse(each("", "-3", "area-3", "K1 ABC", "K1ÄBC", "AREA*"), aliases) fails :bad_name
  expect parse(
    each("AREA-", "AREA-03", "AREA--1", "AREA-+1", "AREA-1-1", "K1ABC-X"),
    aliases,
  ) fails :bad_number
  expect parse("AREA-9223372036854775808", aliases) fails :number_too_large
}

test "every count can be written and parsed" (count: Count) {
  expect parse("AREA-{count}", aliases) == :alias("AREA", count)
}
