const alphabet = "abcdefghijklmnopqrstuvwxyzé".char_list()

fn cost_of(typed: Str, meant: Str) -> Int? { guesses(typed, alphabet).get(meant) }

test "each kind of slip is recognized" {
  expect cost_of("dont", "don't") == Slip.no_apostrophe.cost
  expect cost_of("cafe", "café") == Slip.no_accent.cost
  expect cost_of("teh", "the") == Slip.swapped.cost
  expect cost_of("untill", "until") == Slip.wrong_doubling.cost
  expect cost_of("leter", "letter") == Slip.wrong_doubling.cost
  expect cost_of("cst", "cat") == Slip.neighbor_instead.cost
  expect cost_of("thebcat", "the cat") == Slip.letter_for_space.cost
  expect cost_of("cast", "cat") == Slip.neighbor_as_well.cost
  expect cost_of("at", "cat") == Slip.missing_letter.cost
  expect cost_of("thecat", "the cat") == Slip.missing_space.cost
  expect cost_of("cot", "cat") == Slip.wrong_vowel.cost
  expect cost_of("catp", "cat") == Slip.extra_letter.cost
  expect cost_of("cpt", "cat") == Slip.wrong_letter.cost
}

test "a space may be early, late, stray or struck for a letter" {
  expect space_guesses("th ecat").get("the cat") == Slip.swapped.cost
  expect space_guesses("thec at").get("the cat") == Slip.swapped.cost
  expect space_guesses("to gether").get("together") == Slip.stray_space.cost
  expect space_guesses("nu ber").get("number") == Slip.neighbor_instead.cost
}

test "two likely slips are tried, but not in a short word" {
  expect cost_of("tommorow", "tomorrow") == 2 * Slip.wrong_doubling.cost
  expect cost_of("pxttxr", "potter") is none and cost_of("xta", "cat") is none
}

// Each row of a keyboard is set a little to the right of the one above.
test "neighbors are the keys that touch" {
  var places = List<(Char, Int, Int)>()
  for row, (keys, indent) in [("qwertyuiop", 0), ("asdfghjkl", 1), ("zxcvbnm", 3)] {
    for column, key in keys.char_list() { places.push((key, row, indent + 4 * column)) }
  }

  for (first, row, x) in places {
    for (second, other_row, other_x) in places {
      across = (x - other_x).abs()
      touch = if row == other_row {
        across == 4
      } else {
        (row - other_row).abs() == 1 and across < 4
      }

      expect are_neighbors(first, second) == touch
    }

    expect are_neighbors(first, ' ') == are_neighbors(' ', first)
  }
}

test "however long a text is, its guesses take little memory" {
  typed = "abcde".repeat(each(1, 4, 5, 20, 40, 41, 200))
  expect guesses(typed, alphabet).keys().sum(guess => guess.size) < 10_000_000
}

test "no letter is passed over that a slip within the budget could give" {
  letters = alphabet + "ñüß日-' ".char_list()
  candidates = Candidates.new(letters)
  budget = each(Slip.all).cost
  for typed in letters + ['ж'] {
    tried = candidates.near(typed, budget)
    for meant in letters {
      if omission(meant, typed).cost <= budget or substitution(meant, typed).cost <= budget {
        expect tried.has(meant)
      }

      if omission(meant, none).cost <= budget { expect candidates.near(none, budget).has(meant) }
    }
  }
}
