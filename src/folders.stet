// What's shown of the folders whose names have a reading, which are called dated.
import ./archive { folder_of, folders_above, name_of }
import ./moves { Moves }
import ./names { Grouping }
import ./readings { Period, readings_of }

fn is_dated(folder: Str, moves: Moves, period: Period) -> Bool {
  moves.reads_folders
    and not readings_of(names.stamps_in(name_of(folder), moves.of(folder)), period).is_empty()
}

// Returns the folders above a file or a folder, with each dated one as its pattern.
pub fn title_above(path: Str, moves: Moves, period: Period, grouping: Grouping) -> Text {
  var title = ""
  for folder in reverse folders_above(path) {
    if is_dated(folder, moves, period) {
      title.add("{names.pattern_of(name_of(folder), grouping, moves.of(folder))}/")
    } else {
      title.add(name_of(folder))
    }
  }

  title
}

// Returns a file's path from the first dated folder on, or its name if it has no such folder.
pub fn short_path(path: Str, moves: Moves, period: Period) -> Text {
  first = folders_above(path).last_where(folder => is_dated(folder, moves, period))
    else return name_of(path)
  path[folder_of(first).size..]
}
