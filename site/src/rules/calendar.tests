expect date(0) == "7 Jan, year 1"
expect date(4) == "4 Feb, year 1"
expect date(51) == "30 Dec, year 1"
expect date(52) == "7 Jan, year 2"
expect date(-1) == "30 Dec, year 0"
expect starts_month(0) and starts_month(4) and not starts_month(3)

test "the seasons come round each year" {
  expect season(8) == :short_dry and season(9) == :long_rains
  expect season(52 + 22) == :long_dry and season(-10) == :short_rains
  expect season(50) == :short_dry
}
