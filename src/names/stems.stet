// Cleans a name, so that neither its extension nor the way that it was typed changes what's read.
import unicode
import ./months { month_of }

// Returns the part of a name that's read, in one spelling however it was typed.
pub fn stem_of(name: Str) -> Text {
  var stem = plainly_typed(name)
  stem.truncate(without_extension(stem).size)
  stem
}

// Joins accents to their letters, leaves out invisible marks, and makes all punctuation ASCII.
fn plainly_typed(name: Str) -> Text {
  if name.is_ascii() { return name }
  var plain = ""
  for c in unicode.nfc(name).chars {
    match unicode.category(c) {
      :format => {}
      :dash_punctuation => plain.add("-")
      :space_separator => plain.add(" ")
      :open_punctuation | :close_punctuation | :initial_punctuation | :final_punctuation
          | :other_punctuation if Int(c) >= 0x80 => plain.add(",")
      else => plain.push_char(c)
    }
  }

  plain
}

// Any other ending that starts with a digit is more likely to be a date's, as in 03.04.11b.
const numbered_extensions: List<Text> = ["3gp", "3g2", "3gpp", "7z"]

// The last part of 03.04.11 isn't an extension, and nor is that of 3.Apr11 or "St.Ives 03-04-11".
// A folder's name has none, since it ends in a slash.
fn without_extension(name: Str) -> Str {
  (stem, some(extension)) = name.cut_last('.') else return name
  is_extension = 1 <= extension.size <= 5
    and (extension[0].is_letter() or numbered_extensions.has(extension.lower_ascii()))
    and extension.bytes.all(byte => byte.is_letter() or byte.is_digit())
    and not (extension.size == 5
      and month_of(extension[..3]) is not none
      and extension[3].is_digit())
  if is_extension { stem } else { name }
}
