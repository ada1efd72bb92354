test "a weight is in grams unless it says kg" {
  expect parse(each("1250", " 1250.0 g ", "1250G", "1.25kg", "1.25 KG")) == 1250
  expect parse("0.0001 kg") == 0.1
  expect parse("0") == 0
  expect parse("10000 kg") == 10_000_000
}

test "a weight that would have to be guessed at or rounded is refused" {
  expect parse(each("", "g", "lots", "-1", "-1 kg", "1,500", "2 lb", "5 mg", "5gg")) is none
  expect parse(each("0.05", "0.00005 kg", "10000000.1", "10001 kg", "1e99")) is none
}

test "a weight reads back as it's shown, without its commas" (weight: Grams) {
  expect parse(show(weight).replace(",", "")) == weight
}

expect show(1250) == "1,250.0 g"
