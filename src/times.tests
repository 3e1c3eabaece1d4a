const noon = Moment.from_seconds(1_799_323_200)

test "a time is read as it's listed, with or without the fraction" {
  expect parse("2027-01-07T12:00:00Z", Moment.epoch()) == noon
  expect parse("2027-01-07T12:00:00.250Z", Moment.epoch()) == noon + 250ms
  expect parse("2027-01-07T12:00:00.000001Z", Moment.epoch()) == noon + 1us
}

test "a listed time reads back exactly" (seconds: u32, micros: u16) {
  at = Moment.from_seconds(seconds) + 1us * micros
  expect parse("{at}", noon) == at
}

test "an age is a whole number of minutes, hours or days" {
  expect parse("0m", noon) == noon
  expect parse("90m", noon) == noon - 5400s
  expect parse("12h", noon) == noon - 43_200s
  expect parse("07d", noon) == noon - 604_800s
}

test "nothing else is a time" {
  for text in [
    "",
    "5",
    "m",
    "30s",
    "2w",
    "1H",
    "-1h",
    "+1h",
    "1.5h",
    "1h30m",
    " 1h",
    "1 h",
    "1é",
    "yesterday",
    "2027-01-07",
    "2027-01-07T12:00Z",
    "2027-01-07T12:00:00",
    "2027-01-07T12:00:00+01:00",
    "2027-01-07 12:00:00Z",
    "2027-01-07T12:00:00.Z",
    "2027-02-30T12:00:00Z",
  ] {
    expect parse(text, noon) is none
  }
}
