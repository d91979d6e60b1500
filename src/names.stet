// Paths below the root, such as hamlet/act1/cape. The root itself is the empty path.
import system

pub fn folder_of(path: Str) -> Str {
  // It's all that comes before the last slash.
  claim path.starts_with(result)
  claim result.is_empty() or path.get(result.size) == '/'
  claim every at in result.size + 1..path.size { path[at] != '/' }

  (folder, some(_)) = path.cut_last('/') else return ""
  folder
}

pub fn last_of(path: Str) -> Str {
  (_, some(last)) = path.cut_last('/') else return path
  last
}

// The path of `name` in the folder that holds `path`.
pub fn beside(path: Str, name: Str) -> Text {
  if path.contains("/") { "{folder_of(path)}/{name}" } else { "{name}" }
}

// Whether `path` is `folder` or lies below it.
pub fn is_within(path: Str, folder: Str) -> Bool {
  rest = path.strip_prefix(folder) else return false
  folder.is_empty() or rest.is_empty() or rest.starts_with("/")
}

// These folders and all that are above them, apart from the root.
pub fn with_folders_above(folders: [Text]) -> Set<Text> {
  var all = Set<Text>()
  for folder in folders {
    var above = folder[..]
    while not above.is_empty() {
      all.add(above)
      above = folder_of(above)
    }
  }

  all
}

// A path, escaped so that it can't add a line to the report or act on the terminal.
pub fn shown(path: Str) -> Text {
  if path.is_empty() { "." } else { "{system.unquoted_line(path)}" }
}

expect folder_of("hamlet/act1/cape") == "hamlet/act1" and folder_of("hamlet") == ""
expect last_of("hamlet/act1/cape") == "cape" and last_of("hamlet") == "hamlet"
expect beside("lear/cape", "hat") == "lear/hat" and beside("cape", "hat") == "hat"
expect is_within("lear/cape", "lear") and is_within("lear", "lear") and is_within("lear", "")
expect not is_within("lear2/cape", "lear") and not is_within("lear", "lear/cape")
expect with_folders_above(["a/b/c", "a/d", ""]).keys() == ["a/b/c", "a/b", "a", "a/d"]
