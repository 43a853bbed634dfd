test "a time is read with its offset, with or without seconds" {
  expect Time.read("1970-01-01T08:30+08:00") == Time { minute: 30, offset: 480 }
  expect Time.read("1970-01-01T00:30:00Z") == Time { minute: 30 }
  expect Time.read("1969-12-31T20:00-03:30") == Time { minute: -30, offset: -210 }
}

test "a time without an offset, or between minutes, is refused" {
  text = each(
    "",
    "2027-01-09T06:30",
    "2027-01-09T06:30:00",
    "2027-01-09T06:30:15Z",
    "2027-01-09T06:30:00.5Z",
    "2027-02-30T06:30Z",
    "2027-01-09T06:3é",
  )

  expect Time.read(text) is none
}

test "a time prints on its own clock" {
  expect "{Time { minute: 30, offset: 480 }}" == "1970-01-01T08:30+08:00"
  expect "{Time { minute: 30 }}" == "1970-01-01T00:30Z"
}

test "a printed time reads back" (moment: Time) { expect Time.read("{moment}") == moment }
