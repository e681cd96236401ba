test "an offset is written as it was read" {
  text = each("+00:00", "-04:00", "-00:30", "+05:45")
  expect Offset.read(text).map(offset => "{offset}") == text
}

test "a stamp keeps its offset, and names the same instant in any" {
  text = "2027-03-03T01:30:00-04:00"
  expect Stamp.read(text).map(stamp => "{stamp}") == text
  expect Stamp.read(text)?.at == Stamp.read("2027-03-03T05:30:00.000Z")?.at
}

test "a ship time is written as it was read" {
  text = each("2027-03-03T02:00", "2028-02-29T23:59", "0000-01-01T00:01", "9999-12-31T23:59")
  expect ShipTime.read(text).map(reading => "{reading}") == text
}

test "a time that's incomplete or too fine is refused" {
  expect ["", "04:00", "-4:00", "+04:00:30", "+24:00"].all(text => Offset.read(text) is none)
  expect ["2027-03-03T01:30:00", "2027-03-03T01:30:00.5Z"].all(text => Stamp.read(text) is none)
  expect ["2027-03-03", "2027-03-03T02:00:30"].all(text => ShipTime.read(text) is none)
}
