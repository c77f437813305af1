import ./personal_text

fn automatic_fix(dictionary: Str) -> Text? {
  automatic_correction(personal_text.parse(dictionary), "teh")
    .map(correction => copy correction.fix)
}

test "a correction becomes automatic when it's three ahead" {
  expect automatic_fix("teh -> the, accepted 2") is none
  expect automatic_fix("teh -> the, accepted 3\nadn -> and, accepted 9") == "the"
  expect automatic_fix("teh -> the, accepted 9\nteh -> tea, accepted 7") is none
  expect automatic_fix("teh -> the, accepted 9\nteh -> tea, accepted 9") is none
  expect automatic_fix("teh -> tea, accepted 6\nteh -> the, accepted 9") == "the"
}

test "the owner's choice comes before the counts" {
  expect automatic_fix("teh -> the, accepted 9, never") is none
  expect automatic_fix("teh -> the, accepted 9\nteh -> tea, always") == "tea"
  expect automatic_fix("teh -> the, always\nteh -> tea, always") == "tea"
}
