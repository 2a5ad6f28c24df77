// Lists an archive's files. It reads folders and metadata, and never opens a record.
import file_trees
import io
import system

pub data File {
  path: Text,  // below the archive's top
  modified: Moment,
  is_empty: Bool = false,
}

// `problems` has a message for each folder or file that had to be left out.
pub data Listing { files: List<File>, problems: List<Text> }

pub fn name_of(path: Str) -> Str { path.cut_last('/').1 else path }

pub fn File.name(self) -> Str { name_of(@path) }

// This ends in a slash, unless the file is at the archive's top.
pub fn folder_of(path: Str) -> Str { path.trim_suffix(name_of(path)) }

// Lists the regular files below `top`, apart from hidden ones. No link below it is followed.
pub fn list(top: Path) -> Listing {
  var files = List<File>(), problems = List<Text>()
  file_trees.walk_in(io.Folder.open_to_read(top), entry => {
    if entry.name.starts_with(".") { return :skip }
    if entry.event is :failed(reason) { problems.push("{file_trees.error_at(entry, reason)}") }
    if entry.event is :found(:file) {
      file = examine(entry) catch e {
        problems.push("{e}")
        return :skip
      }

      files.push(file)
    }

    :enter
  })

  Listing { files, problems }
}

fn examine(entry: file_trees.WalkEntry) -> File {
  metadata = file_trees.metadata_of(entry) else fail file_trees.error_at(entry, :missing)
  File {
    path: system.decode_file_name(entry.relative_path),
    modified: metadata.modified.moment(),
    is_empty: metadata.size == 0,
  }
}
