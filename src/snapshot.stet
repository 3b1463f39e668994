// Holds a whole folder in memory, where no batch can change it, and writes it out again.
import file_details
import io
import system
import unix

pub type Content = file(List<u8>) | folder | link(List<u8>) | pipe | socket_or_device
pub type Mode = Int where 0 <= it <= 0o7777

pub data Entry {
  content: Content,
  mode: Mode = 0o644,
  modified: system.FileTime = system.FileTime { seconds: 0, subsecond_nanos: 0 },
  hard_link_to: Text? = none,  // an earlier path that names the same file
}

// The keys are paths below the folder, and a folder comes before what's in it.
pub type Snapshot = Map<Text, Entry>

pub fn read_folder(path: Path) -> Snapshot {
  top = io.Folder.open_to_read(path)
  var entries = Snapshot(), first_names = Map<(Int, Int), Text>()
  for listed in top.walk(enter: _ => true) {
    name = listed.name
    details = details_of(top, name)
    var entry = Entry {
      content: read_content(top, name, details.kind),
      mode: details.mode,
      modified: details.modified,
    }

    if details.kind is :file and details.links > 1 {
      first_name = first_names.get_or_insert((details.device, details.inode), name)
      if first_name != name { entry.hard_link_to = first_name }
    }

    entries[name] = entry
  }

  entries
}

// Reads a folder that the tester may change, even if a batch has closed parts of it to their owner.
// Those are opened for the moment, and then closed again, so that a rerun finds them as they were.
pub fn read_own_folder(path: Path) -> Snapshot {
  read_folder(path) catch io.Error { reason: :denied, .. } { read_closed_folder(path) }
}

const to_read_file = 0o400
const to_read_folder = 0o500

fn read_closed_folder(path: Path) -> Snapshot {
  top_details = file_details.metadata(path, follow: false) else fail io.error(path, :missing)
  file_details.chmod(path, top_details.mode | to_read_folder)
  top = io.Folder.open_to_edit(path)

  var true_modes = Map<Text, Mode>()
  listing = top.walk(enter: below => {
    mode = details_of(top, below).mode
    if (mode & to_read_folder) != to_read_folder {
      true_modes[below] = mode
      file_details.set_metadata(top, below, mode: mode | to_read_folder)
    }

    true
  })

  // Every file's mode is noted before any is changed, since two names may share one.
  closed_files = listing.filter_map(listed => {
    details = details_of(top, listed.name)
    is_closed = details.kind is :file and (details.mode & to_read_file) == 0
    if is_closed { (copy listed.name, details.mode) } else { none }
  })

  for (name, mode) in closed_files {
    true_modes[name] = mode
    file_details.set_metadata(top, name, mode: mode | to_read_file)
  }

  var entries = read_folder(path)
  for name in reverse true_modes.keys() {
    edit entry = entries.get(name) else fail top.error(name, :missing)
    entry.mode = true_modes[name]
    file_details.set_metadata(top, name, mode: entry.mode)
  }

  file_details.chmod(path, top_details.mode)
  entries
}

fn details_of(top: io.Folder, name: Str) -> unix.Metadata {
  file_details.metadata_in(top, name) else fail top.error(name, :missing)
}

fn read_content(top: io.Folder, name: Str, kind: system.FileKind) -> Content {
  match kind {
    :file => :file(top.read(name))
    :folder => :folder
    :link => :link(file_details.link_target_in(top, name))
    :pipe => :pipe
    :socket | :char_device | :block_device | :unknown => :socket_or_device
  }
}

// Creates the folder `path`, which mustn't exist yet, so that nothing older can be mixed in.
// Sockets and devices can't be copied, and are left out.
pub fn write_folder(path: Path, entries: Snapshot) {
  file_details.make_folder(path, 0o777, durable: false)
  top = io.Folder.open_to_edit(path)
  for name, entry in entries { create(top, name, entry) }

  // These come last and deepest first, since a folder may be read-only, and filling it sets its
  // time.
  for name in reverse entries.keys() {
    entry = entries[name]
    if entry.content is :socket_or_device { continue }

    // The copy belongs to this user, so a program in it mustn't stay set-user-ID.
    mode: Int? = match entry.content {
      :link(_) => none
      :folder => entry.mode
      else => entry.mode & 0o777
    }

    file_details.set_metadata(top, name, mode: mode, modified: entry.modified)
  }
}

fn create(top: io.Folder, name: Str, entry: Entry) {
  if entry.hard_link_to is some(first_name) {
    file_details.make_hard_link_in(top, first_name, name)
    return
  }

  match entry.content {
    :file(bytes) => {
      file = top.create_new(name, none)
      file.add(bytes)
      file.close()
    }
    :folder => top.make_folders(name, durable: false)
    :link(target) => top.with_parent(name, (parent, last) => {
      made = FileControl.any_link_in(target, parent.handle, system.raw_name_bytes(last))
      if made is :failed(reason) { fail reason }
    })
    :pipe => top.with_parent(name, (parent, last) => {
      made = FileControl.make_pipe_in(parent.handle, system.raw_name_bytes(last), 0o600)
      if made is :failed(reason) { fail reason }
    })
    :socket_or_device => {}
  }
}

// Removes whatever is at `path`, if anything: a file, a link but not what it leads to, or a folder
// with all that's in it, even if parts of that are read-only.
pub fn remove_path(path: Path) {
  if io.stat_no_follow(path)?.kind == :folder {
    file_details.chmod(path, 0o700)
    top = io.Folder.open_to_edit(path)
    _ = top.walk(enter: below => {
      file_details.set_metadata(top, below, mode: 0o700)
      true
    })
  }

  io.remove_tree(path, durable: false)
}

// Removes the entries `names` from the folder `top`, each with all that's in it. The folders that
// stay keep their modes, and needn't be readable, as they would for an io.Folder.
pub fn remove_entries(top: Path, names: [Text]) {
  // Each is removed, unless it goes with the folder that it's in, and nothing else is touched.
  claim if succeeds {
    every name in names {
      (name.cut_last('/') is (parent, some(_)) and names.has(parent))
        or any remove_path(removed) returned _ { identical(removed, path_of(top, name)) }
    }
  }

  claim before remove_path(removed) {
    any name in names { identical(removed, path_of(top, name)) }
  }

  claim never uses files except [remove_path]

  named = Set.of(names)
  for name in names {
    // What's deep in a folder may have too long a path to be removed by itself.
    if name.cut_last('/') is (parent, some(_)) and named.has(parent) { continue }
    remove_path(path_of(top, name))
  }
}

fn path_of(top: Path, name: Str) -> Path { top.inside(name) else panic("the name was listed") }

// Returns an entry that a copy would share with the original or lack. With one of those, trials
// wouldn't all begin from the same files.
pub fn first_uncopyable(entries: Snapshot) -> Text? {
  for name, entry in entries {
    if entry.content is :socket_or_device { return name }
    if entry.content is :link(target) and may_lead_outside(name, target) { return name }
  }

  none
}

// A `..` after a name is refused, because that name could be another link.
fn may_lead_outside(link: Str, target: [u8]) -> Bool {
  if target.starts_with("/") { return true }

  var levels_left = link.count("/")
  for part in target.split('/') {
    if part == "..".bytes {
      if levels_left == 0 { return true }
      levels_left -= 1
    } else if not part.is_empty() and part != ".".bytes {
      levels_left = 0
    }
  }

  false
}
