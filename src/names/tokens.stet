// Splits a name into its words and numbers, and answers simple questions about them.
import ../readings { Field, Form }
import ./fields { field_of }
import ./months { month_of }

// Where a date starts, counted in a name's words and numbers. They're counted before any is left
// out or split, so a place means the same in all the names that have one outline. A *position* is
// something else: it counts only the stamps that are read.
pub data Place { word: Size, digits_before: Size = 0 }

// A run of digits or of letters. `gap` is the punctuation before it.
pub data Token { text: Str, gap: Str, place: Place, is_ordinal: Bool = false }

pub fn split_tokens(stem: Str) -> List<Token> {
  var tokens = List<Token>(), gap_start = 0, start = 0
  while start < stem.size {
    kind = kind_of(stem[start])
    var end = start + 1
    while end < stem.size and kind_of(stem[end]) == kind { end += 1 }
    follows_digit = start > 0 and stem[start - 1].is_digit()
    if follows_digit and ending_before_month(stem[start..end]) is some(size) { end = start + size }

    if kind is not :punctuation {
      place = Place { word: tokens.size }
      tokens.push(Token { text: stem[start..end], gap: stem[gap_start..start], place })
      gap_start = end
    }

    start = end
  }

  tokens
}

type ByteKind = digit | letter | punctuation

// All that's left outside ASCII counts as a letter, so no character is ever cut in two.
fn kind_of(byte: u8) -> ByteKind {
  if byte.is_digit() { return :digit }
  if byte.is_letter() or byte >= 0x80 { :letter } else { :punctuation }
}

pub const english_endings: List<Text> = ["st", "nd", "rd", "th"]

// The letters of 3rdApril are two words. Returns the size of the first.
fn ending_before_month(letters: Str) -> Size? {
  ending = try english_endings.first_where(
    each => letters.first_bytes(each.size).equals_no_case_ascii(each)
      and month_of(letters[each.size..]) is not none
  )
  ending.size
}

pub fn Token.is_number(self) -> Bool { @text[0].is_digit() }

pub fn Token.field(self) -> Field? {
  field = try field_of(@text)
  if @is_ordinal { Field { ..field, form: :ordinal } } else { field }
}

// How far apart a gap sets the tokens on its two sides.
pub table distance(gap: Str) -> Int {
  ""         => 0
  "-" or "." => 1
  "_"        => 2
  else       => 3
}

pub fn has_word(tokens: [Token], at: Int, choices: [Text]) -> Bool {
  tokens.get(at) is some(token) and choices.any(choice => token.text.equals_no_case_ascii(choice))
}

pub fn has_form(tokens: [Token], at: Int, form: Form) -> Bool {
  tokens.get(at) is some(token) and field_of(token.text)?.form == form
}

pub fn has_short_number(tokens: [Token], at: Int) -> Bool {
  tokens.get(at) is some(token) and token.is_number() and token.text.size <= 2
}

pub fn has_month(tokens: [Token], at: Int) -> Bool { has_form(tokens, at, :month_name) }

// The number after one of these counts pictures, and says nothing about who took them.
pub const camera_words: List<Text> = [
  "img", "image", "dsc", "dscf", "dscn", "pict", "photo", "frame",
]

pub fn follows_camera_word(tokens: [Token], at: Size) -> Bool {
  at > 0 and camera_words.has(tokens[at - 1].text.lower_ascii())
}
