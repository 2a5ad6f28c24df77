// Lists an archive's files. It reads folders and metadata, and never opens a record.
import file_details
import io
import system
import unix { FileInfo }

pub data File {
  path: Text,  // below the archive's top
  modified: Moment,
  is_empty: Bool = false,
}

// `problems` has a message for each folder or file that had to be left out.
pub data Listing { files: List<File>, problems: List<Text> }

// A folder's path and name end in a slash, which tells them from a file's.
pub fn name_of(path: Str) -> Str { path[folder_of(path).size..] }

pub fn File.name(self) -> Str { name_of(@path) }

// Returns the folder that a file or a folder is in. The archive's top has an empty path.
pub fn folder_of(path: Str) -> Str {
  claim result.is_empty() or (result.size < path.size and path[result.size - 1] == '/')
  claim path.starts_with(result)
  claim every at in result.size..path.size - 1 { path[at] != '/' }

  slash = path.trim_suffix("/").find_last('/') else return ""
  path[..slash + 1]
}

// Lists the folders on the way to the archive's top, nearest first. The top isn't one of them.
pub fn folders_above(path: Str) -> List<Str> {
  // They're the path up to each of its slashes.
  claim every folder in result {
    0 < folder.size < path.size and path.starts_with(folder) and path[folder.size - 1] == '/'
  }

  claim every at in 0..path.size - 1 {
    if path[at] == '/' {
      any folder in result { folder.size == at + 1 }
    }
  }

  claim every at in 0..result.size {
    every later in at + 1..result.size { result[later].size < result[at].size }
  }

  var folders = List<Str>(), folder = folder_of(path)
  while not folder.is_empty() {
    invariant every at in folder.size..path.size - 1 {
      if path[at] == '/' {
        any done in folders { done.size == at + 1 }
      }
    }

    invariant every done in folders { folder.size < done.size }

    folders.push(folder)
    folder = folder_of(folder)
  }

  folders
}

// What tells a folder from another that takes its name, and perhaps its inode too.
data Identity { device: Int, inode: Int, created: Int? }

type Found = file(File) | folder(path: Text, identity: Identity)

// Lists the regular files below `top`, apart from hidden ones. No link below it is followed. std's
// walks won't do, since they pass over a folder that has gone without saying so.
pub fn list(top: Path) -> Listing {
  archive = io.Folder.open_to_read(top)
  var listing = Listing { files: [], problems: [] }
  contents = listing.contents_of(archive, "")
  listing.add_all(contents, archive, "")
  listing
}

// A long path is slow to open, and few folders can be open at once, so one in this many is kept.
const levels_per_base = 16

// Adds these, and all that's below them. They're in `base`, which has this path.
fn Listing.add_all(edit self, take contents: List<Found>, base: io.Folder, base_path: Str) {
  var waiting = contents
  while waiting.pop() is some(found) {
    match take found {
      :file(file) => @files.push(file)
      :folder(path, seen) => {
        below = path[base_path.size..]
        (folder, inside) = @enter(base, below, path, seen) catch e {
          @leave_out(path, e.reason)
          continue
        }

        if below.count("/") + 1 < levels_per_base {
          waiting += inside
        } else {
          @add_all(inside, folder, "{path}/")
        }
      }
    }
  }
}

fn Listing.leave_out(edit self, path: Str, reason: system.FsError) {
  @problems.push("{io.Error { path, reason }}")
}

// Reads a folder that was seen earlier. If another has its name by now, it says so and reads that.
fn Listing.enter(
  edit self,
  base: io.Folder,
  below: Str,
  path: Str,
  seen: Identity,
) -> (io.Folder, List<Found>) {
  var folder = base.subfolder(below)
  contents = @contents_of(folder, "{path}/")

  // A folder that's removed while it's open only seems to be empty.
  if contents.is_empty() { folder = base.subfolder(below) }
  if identity_of(folder) != seen { @leave_out(path, :changed) }
  (folder, contents)
}

// Returns what's in a folder, last name first. `prefix` is its path.
fn Listing.contents_of(edit self, folder: io.Folder, prefix: Str) -> List<Found> {
  var entries = match FileInfo.read_folder(folder.handle) {
    :ok(all) => all
    :failed(reason) => fail folder.error("", reason)
  }

  // Until a folder has been looked at, another could take its place unnoticed.
  entries.sort_by(entry => (entry.kind is not :folder, entry.name[..]))
  var contents = List<Found>()
  for entry in entries {
    if entry.name.starts_with(".") { continue }
    name = entry.text()
    found = examine(folder, name, entry.kind, prefix + name) catch e {
      @leave_out(prefix + name, e.reason)
      continue
    }

    if take found is some(each) { contents.push(each) }
  }

  contents.sort_by(found => found.path())
  contents.reverse()
  contents
}

fn Found.path(self) -> Str {
  match self {
    :file(file) => file.path
    :folder(path, _) => path
  }
}

// Returns none for a link, a pipe or the like. Some disks don't list their entries' kinds.
fn examine(folder: io.Folder, name: Str, listed_as: system.FileKind, take path: Text) -> Found? {
  if listed_as is :folder { return :folder(path, identity_of(folder.subfolder(name))) }
  if listed_as is not :file | :unknown { return none }
  stat = folder.stat(name) else fail folder.error(name, :missing)
  if stat.kind is not :file { return examine(folder, name, stat.kind, path) }
  :file(File { path, modified: stat.modified.moment(), is_empty: stat.size == 0 })
}

fn identity_of(folder: io.Folder) -> Identity {
  metadata = file_details.metadata_of(folder)
  created = match FileInfo.id_of(folder.handle) {
    :ok(id) => id.created
    :unsupported => none
    :failed(reason) => fail folder.error("", reason)
  }

  Identity { device: metadata.device, inode: metadata.inode, created }
}
