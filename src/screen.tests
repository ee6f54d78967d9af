test "a far address is shortened to its last digits" {
  expect shortened(Integer.from_int(-999_999_999)) == "-999999999"
  expect shortened(Integer.from_int(1_000_000_042)) == "…000042"
  expect shortened(Integer.from_int(-7_000_654_321)) == "-…654321"
}
