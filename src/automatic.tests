import ./personal_text

fn automatic_fix(dictionary: Str) -> Text? {
  automatic_correction(personal_text.parse(dictionary), "teh")
    .map(correction => copy correction.fix)
}

test "a correction becomes automatic when it's three ahead" {
  expect automatic_fix("teh -> the, accepted 2") is none
  expect automatic_fix("teh -> the, accepted 3\nadn -> and, accepted 9") == "the"
  expect automatic_fix("teh -> the, accepted 9\nteh -> tea, accepted 7") is none
  expect automatic_fix("teh -> the, accepted 9\nteh -> tea, accepted 9") is none
  expect automatic_fix("teh -> tea, accepted 6\nteh -> the, accepted 9") == "the"
}

test "the owner's choice comes before the counts" {
  expect automatic_fix("teh -> the, accepted 9, never") is none
  expect automatic_fix("teh -> the, accepted 9\nteh -> tea, always") == "tea"
  expect automatic_fix("teh -> the, always\nteh -> tea, always") == "tea"
}

test "\"never\" covers every way of writing a correction, and no other correction" {
  spellings = ["zoë's cat", "Zoë’s Cat", "ZOË'S CAT", "Zoe\u{308}'s cat"]
  both = "TEH -> {each(spellings)}, never\nteh -> {each(spellings)}, {each("always", "accepted 3")}"
  expect automatic_fix(both) is none
  expect automatic_fix("{both}\nteh -> zoës cat, {each("always", "accepted 6")}") == "zoës cat"
}

test "a covered correction is still a rival, and another mistake isn't covered" {
  expect automatic_fix("teh -> The, never\nteh -> the, accepted 5\nteh -> tea, accepted 7") is none
  expect automatic_fix("hte -> the, never\nteh -> the, always") == "the"
}
