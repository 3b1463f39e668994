// Gives each file a path of its own once names have been masked, so that the right ones are
// compared.
import siphash
import ./compare { Content, Files }
import ./records { Record }

// `name` is the masked path.
pub data Masked { true_name: Text, name: Text, content: Content }

// Takes a folder's entries, with each folder before what's in it.
pub fn files_of(take kept: List<Masked>) -> Files {
  // None is left out, and no two become one.
  claim result.size == (old kept).size
  claim every file in old kept { result.values().has(file.content) }

  // Names that have become the same are put in order by their contents, so that the masked numbers
  // have no say in which file is compared with which.
  if Set.of(kept.map(file => file.name)).size < kept.size {
    hashes = content_hashes(kept)
    kept.sort_by(file => (file.name[..], hashes[file.true_name]))
  }

  with_distinct_paths(kept)
}

// If two names differ only in masked numbers, both stay, since one may be a duplicate. The second
// gets " (2)", and if it's a folder, it keeps its own files.
fn with_distinct_paths(take kept: List<Masked>) -> Files {
  claim result.size == (old kept).size
  claim every file in old kept { result.values().has(file.content) }

  var files = Files(), folders = Map<Text, Text>(), uses = Map<Text, Int>()
  for file in take kept {
    wanted = if folders.get(parent_of(file.true_name)) is some(folder) {
      "{folder}/{last_part(file.name)}"
    } else {
      file.name
    }

    var path = copy wanted
    while files.has(path) {
      uses.increment(wanted)
      path = "{wanted} ({uses[wanted] + 1})"
    }

    if file.content is :folder { folders[file.true_name] = path }
    files[path] = take file.content
  }

  files
}

// Two hashes for each true name, which for a folder cover all that's in it. The first leaves out
// the order of records. They only pair files up, so a collision can't hide a difference.
fn content_hashes(kept: [Masked]) -> Map<Text, (u64, u64)> {
  var hashes = Map<Text, (u64, u64)>()
  for file in reverse kept {
    own = match file.content {
      :file(bytes) => (sum_of_hashes(records.split(bytes)), hash(0, bytes))
      // This sorts last, so that it doesn't take the place of a file that's right.
      :unreadable(_) => (u64.max_value(), u64(0))
      :link(target) => (hash(1, target), u64(0))
      :pipe => (u64(1), u64(0))
      :socket_or_device => (u64(2), u64(0))
      :folder => hashes.get(file.true_name) else (u64(0), u64(0))
    }

    hashes[file.true_name] = own
    edit folder = hashes.get_or_insert(parent_of(file.true_name), (0, 0))
    folder = (folder.0 +% hash(own.0, file.name), folder.1 +% hash(own.1, file.name))
  }

  hashes
}

fn sum_of_hashes(lines: [Record]) -> u64 {
  var sum = hash(0, [])
  for line in lines { sum = sum +% hash(0, line) }
  sum
}

fn hash(first: u64, bytes: [u8]) -> u64 { siphash.siphash13([0; 16], first, bytes) }

fn parent_of(path: Str) -> Str { path[..path.find_last('/') else 0] }
fn last_part(path: Str) -> Str { path.cut_last('/').1 else path }
