// What's shown of the folders whose names have a reading, which are called dated.
import ./archive { folder_of, folders_above, name_of }
import ./moves { Moves }
import ./readings { Period, readings_of }
import ./records { Record }

pub fn is_dated(folder: Str, moves: Moves, period: Period) -> Bool {
  not readings_of(moves.stamps_at(folder), period).is_empty()
}

// Returns a file's path from the first dated folder on, or its name if it has no such folder.
pub fn short_path(path: Str, moves: Moves, period: Period) -> Text {
  if not moves.reads_folders { return name_of(path) }
  first = folders_above(path).last_where(folder => is_dated(folder, moves, period))
    else return name_of(path)
  path[folder_of(first).size..]
}

// Counts the files with no date that would have readings if folders' names were read.
pub fn count_overlooked(unread: [Record], moves: Moves) -> Size {
  // A folder may have thousands of pictures, so the names above it are only read once.
  var gives_readings = Map<Text, Bool>(), count = 0
  for Record { file, stamps, period, .. } in unread {
    if not stamps.is_empty() { continue }
    gains = gives_readings.get_or_insert_by(
      folder_of(file.path),
      () => moves.nearest_date_above(file.path) is some(folder) and is_dated(folder, moves, period),
    )
    if gains { count += 1 }
  }

  count
}
