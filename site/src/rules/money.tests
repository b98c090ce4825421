test "cents are shown only when there are some" {
  expect dollars(125_000) == "$1,250"
  expect dollars(305) == "$3.05"
  expect dollars(-50) == "−$0.50"
  expect [signed(100), signed(0), signed(-100)] == ["+$1", "$0", "−$1"]
}

test "amounts are read as people type them" {
  expect parse(" $1,250.5 ") == 125_050
  expect parse(".07") == 7
  expect parse("12.") == 1200
  expect parse("-$40") == -4000
  expect parse("9,999,999.99") == max_cents
}

test "text that could be misread is refused" {
  expect parse(each("", ".", "$", "-", "12,50", "1.005", "1e3", "--4", "1.-5", "1 0")) is none
  expect parse(each("10,000,000", "99999999999999999999999", "9223372036854775807")) is none
}

test "every amount reads back from how it's shown" (cents: Balance) {
  expect parse(plain(cents)) == cents
  expect parse(dollars(cents)) == cents
}
