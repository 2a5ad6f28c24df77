// The dayfirst command. It only reads, and prints what it finds.
import cli
import io
import printf
import time { Date }
import unix { Terminal }
import ./answers { Answer, BadAnswer }
import ./archive
import ./index
import ./patterns { Grouping }
import ./questions
import ./readings { Period, most_years, years_touched }
import ./report
import ./rhythm { Days }
import ./rounds
import ./stated { BadHabit }
import ./survey { Settings, Survey }

// Settles ambiguous dates, such as 03-04-11, in the names of the files below a folder.
data Options {
  answers: List<cli.File>,     // a CSV of files that were opened, with the columns file and date
  from: Date?,                 // the earliest day that a record could have (default 1950-01-01)
  until: Date?,                // the latest (default tomorrow)
  interval: Days?,             // the usual number of days between visits, if you know it
  group: Grouping = :wording,  // what the names in a series share
  folder_dates: Bool,          // give a file with no date that of the nearest folder with one
  habits: List<Text>,          // the order of the dates below a folder: day, month or year
  command: Command,
}

type Command =
  | report(folder: cli.File, Ask)  // explain each series' habit, and say which files to open
  | index(folder: cli.File)  // print each file's date and readings, as CSV
  | ask(folder: cli.File, Ask)  // print the files that are most worth opening, as a CSV to fill in

data Ask {
  count: Size = 5,  // the most files to choose
}

Ask is cli.Cli { count as "-n --count" }

Options is cli.Cli {
  answers as "--answers FILE",
  from as "--from YYYY-MM-DD",
  until as "--until YYYY-MM-DD",
  interval as "--every DAYS",
  group as "--group",
  folder_dates as "--folder-dates",
  habits as "--habit FOLDER=ORDER",
  command as "COMMAND"
}

const incomplete_code: u8 = 1
const refused_code: u8 = 2
const lost_output_code: u8 = 3

const default_from = Date { year: 1950, month: 1, day: 1 }

// The period ends tomorrow by default, since that's already today in some volunteers' countries.
fn Options.period(self, now: Moment) -> Period {
  (from, until) = (@from else default_from, @until else time.date(now + 24h))
  if from > until { fail cli.invalid("dayfirst", "--from is after --until") }
  years = years_touched(from, until)
  if years > most_years {
    fail cli.invalid(
      "dayfirst",
      "the period from {from} until {until} touches {years} calendar years, and the limit is {most_years}",
    )
  }

  Period { from, until }
}

fn Command.folder(self) -> Path {
  match self {
    :report(folder, _) | :index(folder) | :ask(folder, _) => folder.path()
  }
}

fn warn(message: Str) {
  io.print_error("dayfirst: {printf.replace_control_chars(message)}")
}

// A pipe gets the exact names, but control characters in one mustn't reach a terminal.
fn print(output: Str) {
  if Terminal.is_terminal(:output) {
    for line in output.lines() { Console.print(printf.replace_control_chars(line)) }
  } else {
    io.with_stdout(add => add(output))
  }
}

fn read_answers(sheets: [cli.File]) -> List<Answer> {
  var known = List<Answer>()
  for sheet in sheets {
    known += answers.parse(io.read_text(sheet.path())) catch BadAnswer(bad) {
      fail BadAnswer { message: "{sheet.text()}: {bad.message}" }
    }
  }

  known
}

// Returns the exit code. It fails, and prints nothing, if the folder, an answer or a habit is
// wrong.
fn run_survey(options: Options, period: Period) -> u8 {
  known = read_answers(options.answers)
  listing = archive.list(options.command.folder())
  for problem in listing.problems { warn("left out {problem}") }
  settings = Settings {
    period,
    grouping: options.group,
    usual_interval: options.interval,
    reads_folders: options.folder_dates,
    orders: stated.parse(options.habits, listing.files),
  }

  output = match options.command {
    :report(_, ask) => {
      survey = Survey(listing.files, known, settings)
      report.text(survey, rounds.choose(survey, ask.count))
    }
    :index(_) => index.as_csv(index.of(listing.files, known, settings))
    :ask(_, ask) =>
      questions.as_csv(rounds.choose(Survey(listing.files, known, settings), ask.count))
  }

  print(output) catch e {
    warn("the output is incomplete: {e}")
    return lost_output_code
  }

  if listing.problems.is_empty() { 0 } else { incomplete_code }
}

fn main() -> u8 {
  options = cli.read<Options>("dayfirst") catch e { return cli.report(e) }
  period = options.period(Clock.now()) catch e { return cli.report(e) }
  run_survey(options, period) catch e {
    match e {
      BadAnswer(bad) => warn(bad.message)
      BadHabit(bad) => warn(bad.message)
      io.Error(reason) => warn("{reason}")
    }

    refused_code
  }
}
