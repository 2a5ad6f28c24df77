// The orders in which volunteers are known to write dates, as stated for their folders.
import csv
import system
import ./archive { File, folder_of, folders_above }
import ./folders { is_dated }
import ./moves { Moves }
import ./readings { Order, Period }
import ./records { Record }

// A `--habit` that can't be followed.
pub data BadHabit { message: Text }

// The order for each stated folder, by its path. As elsewhere, the top's is empty, and any other's
// ends in a slash.
pub type Orders = Map<Text, Order>

// Reads arguments such as ann=day, which have to name folders that have some of these files.
pub fn parse(arguments: [Text], files: [File]) -> Orders {
  var orders = Orders()
  if arguments.is_empty() { return orders }

  found = folders_of(files)
  for argument in arguments {
    (typed, word) = argument.cut_last('=')
    order = Order.all.first_where(each => word == each.word)
      else fail refusal(argument, "it has to end in =day, =month or =year")
    folder = meanings_of(typed).first_where(path => found.has(path))
      else fail refusal(argument, "the archive has no file below such a folder")
    earlier = orders.get_or_insert(folder, order)
    if earlier != order {
      fail refusal(typed, "it's stated as both {earlier.word} and {order.word}")
    }
  }

  orders
}

fn folders_of(files: [File]) -> Set<Text> {
  var found = Set<Text>()
  for file in files {
    if not found.add(folder_of(file.path)) { continue }
    for folder in folders_above(file.path) { found.add(folder) }
    found.add("")
  }

  found
}

// Lists the paths that a typed folder could mean: itself, and the one that the index prints so.
fn meanings_of(typed: Str) -> List<Text> {
  path = "{typed.trim_suffix("/")}/"
  if path == "./" { return [""] }

  // An argument's private-use characters arrive escaped again. The 0 stands for a file's name,
  // since whether a cell gets a ' can depend on its digits.
  printed = system.raw_name_bytes(path).into_text() else copy path
  [path, folder_of(csv.unescape_formula("{printed}0"))]
}

// Returns the order that's stated for the nearest folder above this file, if there's any.
pub fn order_for(path: Str, orders: Orders) -> Order? {
  claim every folder in folders_above(path) {
    if orders.has(folder) and every other in folders_above(path) {
      other.size <= folder.size or not orders.has(other)
    } {
      result == orders.get(folder)
    }
  }

  claim if every folder in folders_above(path) { not orders.has(folder) } {
    result == orders.get("")
  }

  if orders.is_empty() { return none }
  orders.get(folders_above(path).first_where(folder => orders.has(folder)) else "")
}

// A series runs across dated folders, so a habit that's stated for one would split it.
pub fn check_undated(orders: Orders, moves: Moves, period: Period) {
  if not moves.reads_folders { return }
  for folder, _ in orders {
    if ([folder[..]] + folders_above(folder)).any(each => is_dated(each, moves, period)) {
      fail refusal(
        folder.trim_suffix("/"),
        "with --folder-dates, it can't be a dated folder or inside one",
      )
    }
  }
}

// Returns the order that a series' files follow. They can only differ if a folder is literally
// named like a dated one's pattern, and then a file that follows none would lose its neighbors.
pub fn order_of_series(records: [Record], orders: Orders) -> Order? {
  claim if orders.is_empty() { succeeds and result is none }
  claim if succeeds {
    every record in records { order_for(record.file.path, orders) == result }
  }

  first = try records.first()
  order = order_for(first.file.path, orders)
  if records.first_where(record => order_for(record.file.path, orders) != order) is some(other) {
    fail BadHabit {
      message: "--habit would split the series of {first.file.path} and {other.file.path}",
    }
  }

  order
}

fn refusal(folder: Str, reason: Str) -> BadHabit {
  BadHabit { message: "--habit {folder}: {reason}" }
}
