test "a length is read as minutes and seconds" {
  expect Length.read(" 2:50 ")?.seconds == 170
  expect Length.read("4")?.seconds == 240
  expect Length.read("05:00")?.seconds == 300
}

test "anything else isn't a length" {
  expect Length.read(
    each(
      "",
      "0:00",
      "5:01",
      "2:5",
      "2:60",
      "-1:30",
      "2.50",
      "170",
      "1:02:03",
      "9223372036854775807",
    )
  ) is none
}

test "a length reads back as it's printed" {
  length = Length { seconds: Seconds.of(each(1..=300)) else panic("that's in range") }
  expect Length.read("{length}") == length
}
