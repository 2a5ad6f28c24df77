// A series' title, such as "ann/trap 7 NN-NN-NN". The files that have one title are one series.
import ./archive { folder_of, folders_above, name_of }
import ./folders { is_dated }
import ./moves { Moves }
import ./patterns { Grouping, pattern_of }
import ./readings { Period }
import ./records { Record }

// For a file that takes a folder's readings, it ends with that folder's pattern and a slash.
pub fn title_of(record: Record, moves: Moves, grouping: Grouping) -> Text {
  source = record.source()
  pattern = pattern_of(name_of(source), grouping, record.moved_to)
  if not moves.reads_folders { return folder_of(source) + pattern }
  ending = if record.folder is none { "" } else { "/" }
  title_above(source, moves, record.period, grouping) + pattern + ending
}

// Returns the folders above a file or a folder, with each dated one as its pattern.
fn title_above(path: Str, moves: Moves, period: Period, grouping: Grouping) -> Text {
  var title = ""
  for folder in reverse folders_above(path) {
    if is_dated(folder, moves, period) {
      title.add("{pattern_of(name_of(folder), grouping, moves.of(folder))}/")
    } else {
      title.add(name_of(folder))
    }
  }

  title
}
