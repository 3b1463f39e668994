// Chooses what --clear deletes after a kill.
import glob
import ./snapshot { Snapshot }

pub type Clearing { patterns: glob.Gitignore }

// The patterns are read together, as in a .gitignore file.
pub fn Clearing.new(patterns: [Text]) -> Clearing {
  Clearing { patterns: glob.parse_gitignore(patterns.join("\n")) }
}

// What to delete of the files that a kill left.
pub fn Clearing.paths_in(self, entries: Snapshot) -> List<Text> {
  // That's all that matches by its real name, and nothing else.
  claim every path, entry in entries {
    if @patterns.ignores(path, entry.content is :folder) { result.has(path) }
  }

  claim every path in result {
    entries.get(path) is some(entry) and @patterns.ignores(path, entry.content is :folder)
  }

  entries.filter_map((path, entry) => {
    if @patterns.ignores(path, entry.content is :folder) { copy path } else { none }
  })
}
