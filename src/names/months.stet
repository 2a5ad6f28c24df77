// The months' names.
import unicode
import ../readings { FieldValue }

// In English, French, German, Spanish, Italian, Portuguese and Dutch. Some short forms, such as
// "set" and "out", are left out, since they're ordinary words in a trap record's name.
const month_names = [
  "jan janv ene january janvier januar enero gennaio janeiro januari",
  "feb févr fev february février fevrier februar febrero febbraio fevereiro februari",
  "mar mär mrz mrt march mars märz maerz marzo março maart",
  "apr avr abr april avril abril aprile",
  "may mai mayo maggio maio mei",
  "jun june juin juni junio giugno junho",
  "jul juil july juillet juli julio luglio julho",
  "aug august août aout agosto augustus",
  "sep sept september septembre septiembre settembre setembro",
  "oct okt october octobre oktober octubre ottobre outubro",
  "nov november novembre noviembre novembro",
  "dec déc dez dic december décembre decembre dezember diciembre dicembre dezembro",
]

const months_by_name: Map<Text, FieldValue> = index_months()

fn index_months() -> Map<Text, FieldValue> {
  var months = Map<Text, FieldValue>()
  for at, spellings in month_names {
    for name in spellings.words() { months[name] = at + 1 }
  }

  months
}

pub fn month_of(word: Str) -> FieldValue? { months_by_name.get(unicode.lower(word)) }
