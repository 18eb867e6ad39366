test "a delay is digits, = and digits, up to 200" {
  expect Given.read("2=100") == Given { player: 2, delay: 100ms }
  expect Given.read("1=0") == Given { player: 1, delay: 0s }
  expect Given.read("012=00200") == Given { player: 12, delay: 200ms }
}

test "anything else is refused" {
  text = each(
    "",
    "=",
    "2",
    "2=",
    "=100",
    "2=201",
    "2=-0",
    "2=+40",
    "+2=40",
    "-2=40",
    "2=4.0",
    "2=40ms",
    "2=4_0",
    "2 =40",
    "2= 40",
    "2=40 ",
    "2=40=1",
    "2==40",
    "2=40,3=40",
    "2=٤",
    "2=4294967336",
    "2=9223372036854775807",
    "2=18446744073709551656",
    "18446744073709551618=40",
  )
  expect Given.read(text) is none
}
