// Draws a date, writes it among labels, counters and times of day, and looks for it among the
// name's readings. The writing shares no code with the reading.
import random { Rng }
import time { Date }
import unicode
import ./answers { Answer }
import ./helpers { copied, on, survey_of, usual_period }
import ./index
import ./names
import ./patterns { Grouping, pattern_of }
import ./readings { Order }
import ./records { Record }
import ./report

// A word or a number, and the punctuation before it.
data Part { gap: Text, text: Text }

fn Part.is_number(self) -> Bool { @text[0].is_digit() }

fn Part.is_year(self) -> Bool { @text.to_int() is some(year) and 1800 <= year <= 2199 }

fn Part.is_field(self) -> Bool {
  @is_year() or (@is_number() and @text.size <= 2) or month_words.has(@text)
}

// The date is `parts[start..end]`, in which digits that are run together are one part.
data Written {
  date: Date,
  has_full_year: Bool,
  parts: List<Part>,
  start: Size,
  end: Size,
  extension: Text,
}

fn Written.name(self) -> Text {
  @parts.map(part => part.gap + part.text).join("") + @extension
}

fn pick(edit rng: Rng, choices: [Str]) -> Text { choices[rng.below(choices.size)] }

// Most people keep to one kind of punctuation, which makes the hardest names.
fn draw_gap(edit rng: Rng, usual: Str) -> Text {
  if rng.below(2) == 0 { usual } else { pick(edit rng, ["", "-", ".", "_", " ", " - "]) }
}

// Two numbers or two words need something between them.
fn add(edit parts: List<Part>, gap: Str, text: Str) {
  would_merge = gap is "" and parts.last()?.is_number() == text[0].is_digit()
  parts.push(Part {
    gap: if parts.is_empty() { "" } else if would_merge { "_" } else { gap },
    text,
  })
}

fn add_all(edit parts: List<Part>, gap: Str, separator: Str, texts: [Text]) {
  for at, text in texts {
    add(edit parts, if at == 0 { gap } else { separator }, text)
  }
}

// A trap's number or a counter. Most could be a day or a month, and some could be a year.
fn draw_number(edit rng: Rng) -> Text {
  match rng.below(8) {
    0..=2 => "{1 + rng.below(12)}"
    3 | 4 => (1 + rng.below(31)).zero_pad(2)
    5 => "{rng.below(1000)}"
    6 => rng.below(10_000).zero_pad(4)
    else => "{1990 + rng.below(30)}"
  }
}

const month_words = [
  "Jan", "février", "MÄRZ", "april", "mei", "Jun", "luglio", "AUG", "Sept", "octubre", "Nov", "Dec",
]

// Returns the date's parts, with no gaps yet.
fn draw_fields(edit rng: Rng, date: Date, has_full_year: Bool, separator: Str) -> List<Text> {
  order = Order.all[rng.below(3)]
  width = if separator is "" or rng.below(3) > 0 { 2 } else { 1 }
  year = if has_full_year { "{date.year}" } else { (date.year % 100).zero_pad(2) }

  // Apr2011 is a month, so a named month, a day and a short year can't be run together.
  is_named =
    rng.below(5) == 0 and (separator is not "" or order is not :month_first or has_full_year)
  month: Text = if is_named { month_words[date.month - 1] } else { date.month.zero_pad(width) }
  day = date.day.zero_pad(width)
  fields: List<Text> = match order {
    :day_first => [day, month, year]
    :month_first => [month, day, year]
    :year_first => [year, month, day]
  }

  if separator is not "" { return fields }
  if not is_named { return [fields.join("")] }
  if order is :month_first { [month, day + year] } else { fields }
}

fn add_time(edit parts: List<Part>, edit rng: Rng, usual: Str) {
  clock: List<Text> = [
    rng.below(24).zero_pad(2),
    rng.below(60).zero_pad(2),
    rng.below(60).zero_pad(2),
  ]
  (gap, separator) = (draw_gap(edit rng, usual), pick(edit rng, [usual, usual, "-", ".", ":"]))
  match rng.below(5) {
    0 => add_all(edit parts, gap, separator, clock)
    1 => add_all(edit parts, gap, separator, clock[..2])
    2 => add(edit parts, gap, clock.join(""))
    3 => add(edit parts, gap, clock[..2].join(""))
    else => {
      add(edit parts, "", "T")
      add_all(edit parts, "", separator, clock)
    }
  }
}

// 10 Apr 11-12 30 is written as trap 7 Apr 25-26 11 is, so it can't be used for half past twelve.
fn ends_as_a_night(parts: [Part]) -> Bool {
  [month, first, last, year] = parts.last_items(4) else return false
  month_words.has(month.text)
    and first.gap is " " | ". "
    and last.gap is "-" | " - "
    and year.gap.ends_with(" ")
    and year.text.size == 2
    and first.text.to_int() is some(day)
    and last.text.to_int() == day + 1
}

fn draw_date(edit rng: Rng) -> Date {
  (first, last) = (usual_period().from.day_number(), usual_period().until.day_number())
  days_ago = rng.below(if rng.below(4) == 0 { last - first + 1 } else { 10_000 })
  Date.from_day_number(last - days_ago)
}

fn draw(edit rng: Rng) -> Written { draw_name_for(draw_date(edit rng), edit rng) }

fn draw_name_for(date: Date, edit rng: Rng) -> Written {
  has_full_year = rng.below(2) == 0
  usual = pick(edit rng, ["_", "_", "-", ".", " ", ". "])
  separator = pick(edit rng, [usual, usual, usual, "", "-", ".", "_"])

  var parts = List<Part>()
  if rng.below(4) > 0 {
    add(edit parts, "", pick(edit rng, ["trap", "piège", "St.Ives", "IMG"]))
  }

  for _ in 0..rng.below(4) {
    add(edit parts, draw_gap(edit rng, usual), draw_number(edit rng))
  }

  start = parts.size
  fields = draw_fields(edit rng, date, has_full_year, separator)
  add_all(edit parts, draw_gap(edit rng, usual), separator, fields)
  end = parts.size
  if rng.below(2) == 0 { add_time(edit parts, edit rng, usual) }
  if rng.below(3) == 0 {
    add(edit parts, draw_gap(edit rng, usual), draw_number(edit rng))
  }

  if ends_as_a_night(parts) { parts[parts.size - 2].text = "00" }
  if rng.below(4) == 0 { add(edit parts, pick(edit rng, ["", "-", "_", " "]), "b") }
  Written {
    date,
    has_full_year,
    parts,
    start,
    end,
    extension: pick(edit rng, ["", ".csv", ".JPG", ".mp4"]),
  }
}

// In four cases, NOTES.md takes a date for something else, since it's written just as that other
// thing is. They're judged here from the parts that were drawn.
fn Written.is_a_lookalike(self) -> Bool {
  @has_a_tighter_rival() or @follows_a_year() or @runs_into_a_time() or @looks_like_a_counter()
}

table width_of(gap: Str) -> Int {
  ""         => 0
  "-" or "." => 1
  "_"        => 2
  else       => 3
}

// Returns whether the three parts from this position are set out as a date.
fn Written.has_fields_at(self, at: Int) -> Bool {
  if not (0 <= at <= @parts.size - 3) { return false }
  three = @parts[at..at + 3]
  three.all(part => part.is_field())
    and (three[1].gap == three[2].gap or three.any(part => not part.is_number()))
}

// Returns whether the part at `edge` is closer to the one before it than the fields at `at` are to
// each other.
fn Written.is_tied(self, at: Int, edge: Int) -> Bool {
  inside = max(width_of(@parts[at + 1].gap), width_of(@parts[at + 2].gap))
  0 < edge < @parts.size and width_of(@parts[edge].gap) < inside
}

// fox03-04-11-07 is written as trap07-03-04-11 is, and t_07_03_04_11-12 as t_03_04_11_10-30 is.
fn Written.has_a_tighter_rival(self) -> Bool {
  if not @has_fields_at(@start) or @parts[@end - 1].is_year() { return false }
  is_torn = @is_tied(@start, @start) or (@is_tied(@start, @end) and @parts[@end].is_number())
  is_torn and any at in @start - 2..@end {
    @has_fields_at(at)
      and not @is_tied(at, at)
      and not @is_tied(at, at + 3)
      and every year in @start..@end { not @parts[year].is_year() or year == at or year == at + 2 }
  }
}

// t_2011_03_04_11 is written as t_2011_04_03_12 is.
fn Written.follows_a_year(self) -> Bool {
  not @has_full_year and any at in @start - 2..@start {
    @has_fields_at(at)
      and @parts[at].is_year()
      and not @is_tied(at, at)
      and (at == 0 or @parts[at - 1].text is not "IMG")
  }
}

// t_07_03_04_11_10_30 is written as t_03_04_11_10_30_00 is.
fn Written.runs_into_a_time(self) -> Bool {
  not @has_full_year
    and any at in @start - 2..@end { @has_fields_at(at - 3) and is_clock(@parts[at..]) }
}

fn is_clock(parts: [Part]) -> Bool {
  digits: Text = match parts {
    [all, ..] if all.text.size == 6 => all.text
    [hour, minute, second, ..] if minute.gap == second.gap =>
      hour.text.pad_start(2, '0') + minute.text + second.text
    else => return false
  }

  clock = digits.to_int() else return false
  digits.size == 6 and clock / 10_000 < 24 and clock / 100 % 100 < 60 and clock % 100 < 60
}

// IMG_030411 and 000403 are written as a camera's counter is.
fn Written.looks_like_a_counter(self) -> Bool {
  digits = @parts[@start].text
  digits.size == 6
    and @parts[@start].is_number()
    and (digits.starts_with("00") or @parts[..@start].last()?.text == "IMG")
}

fn dates_in(name: Str) -> List<Date> {
  Record(copied([name])[0], usual_period()).readings.map(reading => reading.date)
}

fn lists(name: Str, date: Date) -> Bool { dates_in(name).has(date) }

const draws = 2000

test "a date is among the readings of any name that it's written in" (seed: u32) {
  var rng = random.new(seed), lookalikes = 0, lost = List<Text>()
  for _ in 0..draws {
    written = draw(edit rng)
    if written.is_a_lookalike() {
      lookalikes += 1
    } else if not lists(written.name(), written.date) {
      lost.push("{written.date} in {written.name()}")
    }
  }

  expect lost == []
  expect 8 * lookalikes < draws
}

test "a lookalike is first taken for what NOTES.md says" {
  (name, date) = each(
    ("fox03-04-11-07", "2007-11-04"),
    ("t_07_03_04_11-12", "2004-03-07"),
    ("trap-2-14-2011_04_03", "2011-02-14"),
    ("t_2011_03_04_11", "2011-03-04"),
    ("t_07_03_04_11_10_30", "2004-03-07"),
  )
  expect lists(name, on(date))
  expect names.stamps_in(name).size == 1
}

test "an opened file is believed, whatever name its date is written in" (seed: u32) {
  var rng = random.new(seed), refused = List<Text>()
  for _ in 0..200 {
    written = draw(edit rng)
    answer = Answer { file: written.name(), date: written.date }
    survey = survey_of(copied([answer.file]), [answer]) catch answers.BadAnswer(e) {
      refused.push(e.message)
      continue
    }

    expect index.rows(survey).map(row => row.date) == [written.date]
  }

  expect refused == []
}

test "a name that has readings, but not its true date, is one to check" (seed: u32) {
  var rng = random.new(seed)
  for _ in 0..500 {
    written = draw(edit rng)
    name = written.name()
    if dates_in(name).is_empty() or lists(name, written.date) { continue }
    expect report.text(survey_of(copied([name])), []).contains("\n  check {name}: ")
  }
}

fn rows_by_file(paths: [Text], known: [Answer]) -> Map<Text, index.Row> {
  rows = index.rows(survey_of(copied(paths.map(path => path[..])), known))
  Map.of(rows, row => (copy row.file, copy row))
}

test "an answer corrects the names that were written the same way, and no others" (seed: u32) {
  var rng = random.new(seed)
  for _ in 0..200 {
    // A month's name is a word, so both dates are in one month.
    (date, other, style) = (draw_date(edit rng), draw_date(edit rng), rng.below(1_000_000))
    other_date = Date.of(min(other.year, 2026), date.month, other.day) else continue
    var (first_hand, second_hand) = (random.new(style), random.new(style))
    name = draw_name_for(date, edit first_hand).name()
    alike = Written { ..draw_name_for(other_date, edit second_hand), extension: ".wav" }.name()
      .upper_ascii()
    strangers: List<Text> = ["a/{name}", "x {name}", "({name}"]
    paths = [name, alike] + strangers
    before = rows_by_file(paths, [])
    after = rows_by_file(paths, [Answer { file: name, date }])
    if lists(name, date) {
      expect after[alike].readings == before[alike].readings
    } else {
      expect (alike, after[alike].readings.any(each => each.date == other_date)) == (alike, true)
    }

    for path in strangers { expect after[path].readings == before[path].readings }
  }
}

// A habit names a position among the stamps, which has to mean the same throughout a series.
test "names with one pattern have as many stamps" (seed: u32, grouping: Grouping) {
  var rng = random.new(seed), counts = Map<Text, Int>()
  for _ in 0..draws {
    name = draw(edit rng).name()
    count = names.stamps_in(name).size
    expect (name, counts.get_or_insert(pattern_of(name, grouping), count)) == (name, count)
  }
}

fn english_ending(day: Int) -> Str {
  match day {
    1 | 21 | 31 => "st"
    2 | 22 => "nd"
    3 | 23 => "rd"
    else => "th"
  }
}

// Lists the ways in which people say a date, with spaces between the words.
fn spoken_forms(date: Date, year: Str) -> List<Text> {
  (day, month) = (date.day, month_words[date.month - 1])
  nth = "{day}{english_ending(day)}"
  foreign = ["er", "e", "ste", "de", "º", "°"].map(ending => "{day}{ending} {month} {year}")
  foreign + [
    "{nth} {month} {year}",
    "{nth}{month}{year}",
    "the {nth} of {month} {year}",
    "{month} {nth}, {year}",
    "{month}{nth.upper_ascii()}{year}",
    "{year} {month} {nth}",
    "{day} de {month} de {year}",
    "{day}º de {month} del {year}",
  ]
}

test "a spoken date is read, and its day is never taken for the year" (seed: u32) {
  var rng = random.new(seed)
  for _ in 0..20 {
    date = draw(edit rng).date
    label = pick(edit rng, ["", "trap {1 + rng.below(31)} ", "t{1 + rng.below(31)} "])
    ending = pick(edit rng, ["", ".csv", " fox", " {rng.below(24)}h30", " (2)"])
    gap = pick(edit rng, [" ", "_", "-"])
    for form in spoken_forms(date, "{date.year}")
        + spoken_forms(date, (date.year % 100).zero_pad(2)) {
      name = label + form.replace(" ", gap) + ending
      expect (name, lists(name, date)) == (name, true)
    }

    for form in spoken_forms(date, "{date.year}") {
      name = "trap 7 {form}.csv"
      expect (name, dates_in(name)) == (name, [date])
    }
  }
}

test "two days are read and grouped as if only the last were written" (seed: u32) {
  var rng = random.new(seed)
  for _ in 0..100 {
    date = draw_date(edit rng)
    if date.day == 1 { continue }
    (has_full_year, width) = (rng.below(2) == 0, 1 + rng.below(2))
    first_day = if has_full_year { 1 + rng.below(date.day - 1) } else { date.day - 1 }
    start = pick(edit rng, ["", "trap 7 ", "t12_", "night of "])
      + month_words[date.month - 1]
      + pick(edit rng, if has_full_year { [" ", ". ", "_", ""] } else { [" ", " ", " ", ". "] })
    first = first_day.zero_pad(width)
      + pick(edit rng, ["", "", english_ending(first_day)])
      + pick(edit rng, ["-", "-", "–", " - "])
    rest = date.day.zero_pad(width)
      + pick(edit rng, ["", "", english_ending(date.day)])
      + if has_full_year {
        pick(edit rng, [" ", ", ", "_"])
          + "{date.year}"
          + pick(edit rng, ["", ".csv", " fox", " (2)", " 10.11.12", " 10:30"])
      } else {
        pick(edit rng, [" ", ", "])
          + (date.year % 100).zero_pad(2)
          + pick(edit rng, ["", ".csv", ".mp4", " fox", "/"])
      }

    (name, plain) = (start + first + rest, start + rest)
    expect (name, lists(name, date)) == (name, true)
    expect (name, dates_in(name)) == (name, dates_in(plain))
    expect pattern_of(name, :wording) == pattern_of(plain, :wording)
  }
}

test "a time of day that's written just as a night is, is taken for one" {
  expect as_read("10 Apr 11-12 30") == as_read("10 Apr 12 30")
}

test "a day and a short year are only taken for two days in a night's own form" {
  (after_month, year, before_counter) =
    (each(" ", "_", "-", ""), each(10, 11, 12), each(" ", "_", "-"))
  ending = each("", ".jpg", " (2)", " 30")
  name = "Apr{after_month}10-{year}{before_counter}09{ending}"
  is_night = after_month is " " and year == 11 and before_counter is " " and ending is "" | ".jpg"
  expect (name, lists(name, on("2009-04-{year}"))) == (name, is_night)
  if before_counter is not "-" {
    expect (name, lists(name, on("20{year}-04-10"))) == (name, not is_night)
  }
}

// Returns all that the survey takes from a name.
fn as_read(name: Str) -> (List<Date>, Text, Bool) {
  record = Record(copied([name])[0], usual_period())
  (dates_in(name), pattern_of(name, :wording), record.spells_another_date())
}

test "fourteen digits are read and grouped like a date and its time" (seed: u32) {
  var rng = random.new(seed)
  for _ in 0..100 {
    date = draw_date(edit rng)
    day = "{date}".replace("-", "")
    clock = [24, 60, 60].map(limit => rng.below(limit).zero_pad(2)).join("")
    start = pick(edit rng, ["", "IMG_", "trap7-", "t_07_03_", "fox", "Apr "])
    ending = pick(edit rng, ["", ".jpg", "_1", "-04-11", "b", " (2)"])
    name = start + day + clock + ending
    expect (name, lists(name, date)) == (name, true)
    expect (name, as_read(name)) == (name, as_read("{start}{day}_{clock}{ending}"))
  }
}

test "a short month is read wherever its English one is" (seed: u32) {
  var rng = random.new(seed)
  (english, shorts) = each(
    ("Jan", "janv ene"),
    ("Feb", "févr fev"),
    ("Mar", "mär mrz mrt"),
    ("Apr", "avr abr"),
    ("Jul", "juil"),
    ("Oct", "okt"),
    ("Dec", "déc dez dic"),
  )
  date = draw_date(edit rng)
  (day, year) = (date.day, date.year)
  for short in shorts.words() {
    month = pick(edit rng, [short, unicode.upper(short), unicode.nfd(short)])
    for form in [
      "{day} # {year}",
      "{day}. #. {year}",
      "t7_{day}#11",
      "# {day}, {year}",
      "{day}.#11",
    ] {
      name = form.replace("#", month)
      expect (name, as_read(name)) == (name, as_read(form.replace("#", english)))
    }
  }
}

// A time with colons, as the date command, Java, JavaScript or git prints it.
fn draw_clock(edit rng: Rng) -> Text {
  seconds = ":{rng.below(60).zero_pad(2)}"
  fraction = pick(edit rng, ["5", "{rng.below(1000).zero_pad(3)}", "1999", "101112"])
  (sign, hours) = (pick(edit rng, ["+", "-"]), rng.below(15).zero_pad(2))
  offset = sign + hours + pick(edit rng, [":00", ":30", "00", "45"])
  "{rng.below(24).zero_pad(2)}:{rng.below(60).zero_pad(2)}"
    + pick(edit rng, ["", seconds, "{seconds}.{fraction}", "{seconds},{fraction}"])
    + pick(edit rng, [
      "",
      " UTC",
      " PM CEST",
      offset,
      " {offset}",
      " GMT{offset}",
      " UTC{offset} (BST)",
      " gmt{sign}5",
    ])
}

test "a time of day before the year changes no reading" (seed: u32) {
  var rng = random.new(seed)
  for _ in 0..100 {
    date = draw(edit rng).date
    (day, month) = (date.day.zero_pad(1 + rng.below(2)), month_words[date.month - 1])
    start = pick(edit rng, ["", "Mon ", "trap 7 Mon "])
      + pick(edit rng, ["{month} {day}", "{day} {month}"])
    gap = pick(edit rng, [" ", "_"])
    name = "{start} {draw_clock(edit rng)} {date.year}.csv".replace(" ", gap)
    expect (name, dates_in(name)) == (name, [date])
    expect (name, as_read(name))
      == (name, as_read("{start} 10:30 BST {date.year}".replace(" ", gap)))

    // The same goes for a second date.
    twice = "{start} {draw_clock(edit rng)} 1999 to {name}"
    expect (twice, lists(twice, date)) == (twice, true)
  }
}

test "after a space, the hour of a time with colons is in no place for a date" (seed: u32) {
  var rng = random.new(seed)
  for _ in 0..200 {
    // Whatever comes before it, whole or not, is all that can be read.
    written = draw(edit rng)
    start = Written { ..written, parts: written.parts[..rng.below(written.end + 1)], extension: "" }
    hour = rng.below(24).zero_pad(1 + rng.below(2))
    rest = pick(edit rng, [":05", ":30:15", ":59:00.123", ":30:15 GMT+01:00", ":30 fox"])
    name = start.name() + pick(edit rng, [" ", ", ", " - "]) + hour + rest + ".jpg"
    expect (name, names.places_in(name)) == (name, names.places_in("{start.name()}.jpg"))
  }
}

test "names that only differ in how they were typed have the same dates and series" (seed: u32) {
  var rng = random.new(seed)
  for _ in 0..200 {
    name = "(fox) {draw(edit rng).name()}"
    retyped = (if rng.below(2) == 0 { unicode.nfd(name) } else { name })
      .replace("-", pick(edit rng, ["-", "\u{2010}", "\u{2011}", "–", "—", "-\u{200e}"]))
      .replace(" ", pick(edit rng, [" ", "\u{a0}", "\u{202f}", "\u{3000}"]))
      .replace("(fox)", pick(edit rng, ["(fox)", "“fox”", "«fox»", "¿fox?"]))
    expect (retyped, dates_in(retyped)) == (retyped, dates_in(name))
    expect pattern_of(retyped, :wording) == pattern_of(name, :wording)
  }
}

test "an extension, or the lack of one, changes neither a name's dates nor its series" (seed: u32) {
  var rng = random.new(seed)
  for _ in 0..100 {
    written = Written { ..draw(edit rng), extension: "" }
    (date, month) = (written.date, month_words[written.date.month - 1])
    for stem in [written.name(), "{date.day}.{month}{(date.year % 100).zero_pad(2)}"] {
      usual = "{stem}.csv"
      name = stem + pick(edit rng, ["", ".JPG", ".mp4", ".h264", ".3gp", ".3G2", ".7z", ".dec"])
      expect (name, dates_in(name)) == (name, dates_in(usual))
      expect pattern_of(name, :wording) == pattern_of(usual, :wording)
    }
  }
}

test "a code after a date loses it no more than any other letters would" (seed: u32) {
  var rng = random.new(seed), lost = List<Text>()
  for _ in 0..500 {
    written = draw(edit rng)
    stem = Written { ..written, parts: written.parts[..written.end], extension: "" }.name()
    letters = pick(edit rng, ["st", "ND", "rd", "TH", "e", "de", "er"])
    rest = pick(edit rng, ["", "2", "02", "_15", "130", "_Jan"])
    name = stem + letters + rest

    // t_7.11_Jan_03rd_15 has a tighter date in it, just as t_7.11_Jan_03_15 has.
    if rest == "_15" and not lists(stem + rest, written.date) { continue }
    if lists(stem + "xy" + rest, written.date) and not lists(name, written.date) {
      lost.push("{written.date} in {name}")
    }
  }

  expect lost == []
}
