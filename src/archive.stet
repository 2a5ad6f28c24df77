// Lists an archive's files. It reads folders and metadata, and never opens a record.
import file_trees
import io
import system

pub data File {
  path: Text,  // below the archive's top
  modified: Moment,
  is_empty: Bool = false,
}

// `problems` has a message for each folder or file that had to be left out.
pub data Listing { files: List<File>, problems: List<Text> }

// A folder's path and name end in a slash, which tells them from a file's.
pub fn name_of(path: Str) -> Str { path[folder_of(path).size..] }

pub fn File.name(self) -> Str { name_of(@path) }

// Returns the folder that a file or a folder is in. The archive's top has an empty path.
pub fn folder_of(path: Str) -> Str {
  claim result.is_empty() or (result.size < path.size and path[result.size - 1] == '/')
  claim path.starts_with(result)
  claim every at in result.size..path.size - 1 { path[at] != '/' }

  slash = path.trim_suffix("/").find_last('/') else return ""
  path[..slash + 1]
}

// Lists the folders on the way to the archive's top, nearest first. The top isn't one of them.
pub fn folders_above(path: Str) -> List<Str> {
  // They're the path up to each of its slashes.
  claim every folder in result {
    0 < folder.size < path.size and path.starts_with(folder) and path[folder.size - 1] == '/'
  }

  claim every at in 0..path.size - 1 {
    if path[at] == '/' {
      any folder in result { folder.size == at + 1 }
    }
  }

  claim every at in 0..result.size {
    every later in at + 1..result.size { result[later].size < result[at].size }
  }

  var folders = List<Str>(), folder = folder_of(path)
  while not folder.is_empty() {
    invariant every at in folder.size..path.size - 1 {
      if path[at] == '/' {
        any done in folders { done.size == at + 1 }
      }
    }

    invariant every done in folders { folder.size < done.size }

    folders.push(folder)
    folder = folder_of(folder)
  }

  folders
}

// Lists the regular files below `top`, apart from hidden ones. No link below it is followed.
pub fn list(top: Path) -> Listing {
  var files = List<File>(), problems = List<Text>()
  file_trees.walk_in(io.Folder.open_to_read(top), entry => {
    if entry.name.starts_with(".") { return :skip }
    if entry.event is :failed(reason) { problems.push("{file_trees.error_at(entry, reason)}") }
    if entry.event is :found(:file) {
      file = examine(entry) catch e {
        problems.push("{e}")
        return :skip
      }

      files.push(file)
    }

    :enter
  })

  Listing { files, problems }
}

fn examine(entry: file_trees.WalkEntry) -> File {
  metadata = file_trees.metadata_of(entry) else fail file_trees.error_at(entry, :missing)
  File {
    path: system.decode_file_name(entry.relative_path),
    modified: metadata.modified.moment(),
    is_empty: metadata.size == 0,
  }
}
