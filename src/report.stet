// Explains a survey to a person: each series' habit and the evidence for it, and what to open next.
import printf
import ./evidence { Evidence }
import ./folders { count_overlooked, short_path }
import ./index
import ./moves { Moves }
import ./questions { Question }
import ./readings { Habit, Order }
import ./records { Record }
import ./series { Series }
import ./survey { Survey }

pub fn text(survey: Survey, to_open: [Question]) -> Text {
  var lines: List<Text> = [totals(index.rows(survey))]
  overlooked = count_overlooked(survey.unread, survey.moves)
  if overlooked > 0 {
    lines.push("--folder-dates would give readings to {overlooked.with_noun("more file")}")
  }

  for series in survey.series { lines += [""] + series_lines(series, survey.moves) }
  if not to_open.is_empty() { lines += ["", "Open these next:"] }
  for question in to_open {
    lines.push("  {question.file.path}  settles at least {question.settles}")
  }

  lines.map(line => printf.replace_control_chars(line) + "\n").join("")
}

fn totals(rows: [index.Row]) -> Text {
  counts = [
    "{rows.count(row => row.date is not none).with_commas()} dated",
    "{rows.count(row => row.basis is :undecided).with_commas()} undecided",
    "{rows.count(row => row.basis is :impossible).with_commas()} impossible",
    "{rows.count(row => row.basis is :no_date).with_commas()} with no date",
  ]

  "{files(rows.size)}: {counts.join(", ")}"
}

fn files(count: Int) -> Text { count.with_noun("file", "files") }

fn series_lines(series: Series, moves: Moves) -> List<Text> {
  // The names in a series have the same pattern, and so the same number of stamps.
  stamp_count = series.groups[0].records[0].stamps.size
  size = series.groups.sum(group => group.records.size)
  var lines: List<Text> = ["{series.title} ({files(size)}): {conclusion(series, stamp_count)}"]
  if path_to_check(series) is some(path) {
    name = short_path(path, moves, series.groups[0].records[0].period)
    lines.push("  check {name}: other numbers in it could be the date")
  }

  if series.stated_order is not none { return lines + slip_lines(series, moves) }

  for position in 0..stamp_count {
    for order in Order.all {
      is_conceivable = series.groups.any(
        group => group.records.any(record => record.stamps[position].has_shape_for(order))
      )
      if not is_conceivable { continue }
      habit = Habit { position, order }
      lines.push("  {title(habit, stamp_count)}: {finding(series, habit, moves)}")
    }
  }

  lines
}

fn conclusion(series: Series, stamp_count: Size) -> Text {
  if series.stated_order is some(order) { return "{order.title}, as stated" }
  match series.groups {
    [group] if group.remaining.size == 1 => title(group.remaining[0].habit, stamp_count)
    [_] => "undecided"
    else => "mixed, since no one habit fits them all"
  }
}

fn slip_lines(series: Series, moves: Moves) -> List<Text> {
  slips = series.groups.flat_map(group => if group.standing is :slips(_) {
    copy group.records
  } else {
    []
  })

  first = slips.min_by(record => record.file.path[..]) else return []
  ["  slip: {name_and_others(first, slips.size, moves)}"]
}

// Names the first of `count` files, and says how many more there are.
fn name_and_others(first: Record, count: Size, moves: Moves) -> Text {
  others = if count > 1 { " and {count - 1} more" } else { "" }
  short_path(first.file.path, moves, first.period) + others
}

// Returns the first file whose answer could move the series' date, unless one already has.
fn path_to_check(series: Series) -> Text? {
  if series.groups.any(group => group.records.any(record => record.moved_to is not none)) {
    return none
  }

  // Each group's records are in order of path.
  series.groups
    .filter_map(group => group.records.first_where(record => record.spells_another_date()))
    .map(record => copy record.file.path)
    .min()
}

fn title(habit: Habit, stamp_count: Size) -> Text {
  if stamp_count > 1 {
    "{habit.order.title} ({habit.code(stamp_count)})"
  } else {
    habit.order.title
  }
}

fn finding(series: Series, habit: Habit, moves: Moves) -> Text {
  misfits =
    series.groups.flat_map(group => group.records.filter(record => not record.allows(habit)))
  if misfits.first() is some(first) {
    cause = if first.is_read_by(habit) { "the answer for " } else { "" }
    return "ruled out by {cause}{name_and_others(first, misfits.size, moves)}"
  }

  group = series.groups[0]
  fit = group.possible.first_where(each => each.habit == habit)
    else panic("a habit that every record allows is possible")
  standing = if group.remaining.has(fit) { "fits" } else { "fits worse" }
  "{standing}; {rhythm_words(fit.evidence)}; {times_words(fit.evidence)}"
}

fn rhythm_words(evidence: Evidence) -> Text {
  rhythm = evidence.rhythm else return "rhythm not used"
  median_gap = rhythm.median_gap else return "one visit"
  if rhythm.is_steady and rhythm.interval is some(interval) {
    return "{rhythm.on_beat} of {rhythm.gaps} gaps are about {days(interval)}"
  }

  "no steady rhythm, with a typical gap of {days(median_gap)}"
}

fn days(count: Int) -> Text { count.with_noun("day", "days") }

fn times_words(evidence: Evidence) -> Text {
  times = evidence.times
  if times.visits == 0 { return "file times were flattened" }
  "file times match {times.supported} of {times.visits.with_noun("visit", "visits")}"
}
