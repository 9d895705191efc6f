fn chance(cases: Int, out_of: Int) -> Chance {
  Chance { cases: Integer.from_int(cases), out_of: Integer.from_int(out_of) }
}

test "a percentage is rounded to the nearest, with halves going up" {
  expect chance(1, 3).percent() == "33.3333%"
  expect chance(2, 3).percent() == "66.6667%"
  expect chance(1, 2_000_000).percent() == "0.0001%"
  expect chance(5, 2_000_000).percent() == "0.0003%"
}

test "only the impossible is 0%, and only the certain is 100%" {
  expect chance(0, 7).percent() == "0.0000%"
  expect chance(1, 2_000_001).percent() == "<0.0001%"
  expect chance(1_999_999, 2_000_000).percent() == ">99.9999%"
  expect chance(7, 7).percent() == "100.0000%"
}

test "a fraction is in its lowest terms" {
  expect chance(18, 45).fraction() == "2/5"
  expect chance(0, 45).fraction() == "0/1"
  expect chance(45, 45).fraction() == "1/1"
}

test "chances that round alike are still told apart" {
  expect chance(1, 3).compare(chance(333_333_333, 1_000_000_000)) == 1
  expect chance(333_333_333, 1_000_000_000).compare(chance(1, 3)) == -1
  expect chance(1, 3).compare(chance(2, 6)) == 0
}
