// Dates that are written as they're spoken, with ordinals and linking words.
import ./tokens {
  Token, distance, english_endings, has_form, has_month, has_short_number, has_word,
}

const ordinal_endings: List<Text> = english_endings + ["er", "e", "ste", "de", "º", "°"]

// Reduces "3rd of April 2011" or "3 de abril de 2011" to its three fields.
pub fn without_little_words(tokens: [Token]) -> List<Token> {
  var kept = List<Token>()
  for at, token in tokens {
    is_link = links_day_to_month(tokens, at)
      or (has_word(tokens, at, ["de", "del"]) and links_day_to_month(tokens, at - 2))
    if is_link or ends_ordinal(tokens, at) { continue }

    // The 11 of 30Apr11ST02 may be a day, but it may still be a year.
    is_ordinal = ends_ordinal(tokens, at + 1)
      and (has_form(tokens, at + 2, :four_digits)
        or not (has_month(tokens, at - 1) or has_month(tokens, at - 2)))
    kept.push(Token { ..token, is_ordinal })
  }

  kept
}

// The letters after any other number are a label, as in trap3e or 3Apr11e.
fn ends_ordinal(tokens: [Token], at: Int) -> Bool {
  if not has_short_number(tokens, at - 1) or tokens.get(at)?.gap != "" { return false }
  if has_month(tokens, at + 1) or links_day_to_month(tokens, at + 1) {
    return has_word(tokens, at, ordinal_endings)
  }

  if not has_word(tokens, at, english_endings) or not has_month(tokens, at - 2) { return false }

  // A short number that's tied to the letters, as in 30-Apr-11ST02, is part of a code.
  has_form(tokens, at + 1, :four_digits)
    or (has_form(tokens, at + 1, :two_digits)
      and distance(tokens[at + 1].gap) >= distance(tokens[at - 1].gap))
}

fn links_day_to_month(tokens: [Token], at: Int) -> Bool {
  has_word(tokens, at, ["of", "de"])
    and has_month(tokens, at + 1)
    and (has_short_number(tokens, at - 1)
      or (has_short_number(tokens, at - 2) and has_word(tokens, at - 1, ordinal_endings)))
}
