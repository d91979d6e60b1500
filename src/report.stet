// The text that the user reads.
import printf
import system
import unicode
import ./batch { Progress }
import ./boundaries { Boundaries, Role }
import ./names { shown }
import ./plan { Plan, Split }
import ./problems { Problem }
import ./scope { Scope }
import ./space { Need }
import ./survey { LinkedFile }

fn size_text(bytes: Int) -> Text { printf.format_size(bytes, :binary) }

fn in_order(folders: Set<Text>) -> List<Text> {
  folders.keys().sorted().map(folder => shown(folder))
}

// Everyone who sees an edit of this file.
fn sharers(file: LinkedFile) -> List<Text> {
  var all = in_order(Set.of(file.names.map(name => name.area.folder)))
  if file.has_outside_names() { all.push("(outside)") }
  all
}

// Lists each set of sharers once, with those that share the most files first.
fn sharing(heading: Str, sharers_by_file: [List<Text>]) -> Text {
  claim result.is_empty() or result.starts_with(heading)

  var counts = Map<List<Text>, Int>()
  for group in sharers_by_file {
    if group.size > 1 { counts.increment(group) }
  }

  if counts.is_empty() { return "" }
  rows: List<List<Text>> = counts.entry_list()
    .sorted_by(row => -row.value)
    .map(row => ["", row.value.with_noun("file", "files"), row.key.join(" + ")])
  "{heading}\n{unicode.format_table(rows, [])}\n"
}

fn division_of(split: Split) -> Text {
  claim result.starts_with("A file")

  var rows = List<List<Text>>(), number = 0
  for name in split.file.names {
    if not split.copies.has(name.area) { rows.push(["", "original", shown(name.path)]) }
  }

  if split.file.has_outside_names() {
    count = split.file.metadata.links - split.file.names.size
    rows.push(["", "original", "({count.with_noun("name", "names")} outside)"])
  }

  for _, moved in split.copies {
    number += 1
    for name in moved { rows.push(["", "copy {number}", shown(name.path)]) }
  }

  "A file of {size_text(split.file.metadata.size)} divides:\n{unicode.format_table(rows, [])}\n"
}

// Whether it begins unlike `all_clear` and `chosen_clear`.
spec fn has_heading(text: [u8]) -> Bool { text.size > 0 and text[0] != 'N' and text[0] != 'T' }

pub fn of_plan(plan: Plan, scope: Scope, lists_names: Bool, has_list: Bool) -> Text {
  // It can't be taken for the last line of a run, whatever follows it.
  claim has_heading(result) or result.starts_with("Nothing") or result.starts_with("To separate")

  var text = ""
  if has_list { text += "Using the saved boundaries.\n" }
  if scope is :only(folders) {
    text += "Only these shows: {in_order(folders).join(" + ")}\n"
  }

  if lists_names {
    for split in plan.splits { text += division_of(split) }
  }

  text += sharing("Edits have been leaking between:", plan.splits.map(split => sharers(split.file)))
  text += sharing("Declared common, so these stay shared:", plan.common.map(sharers))
  prove text.is_empty() or has_heading(text)
  if plan.splits.is_empty() { return text + "Nothing needs separating.\n" }

  files = plan.splits.size.with_noun("file", "files")
  copies = plan.splits.sum(split => split.copies.size).with_noun("copy", "copies")
  moved = plan.splits.sum(split => split.moved_name_count()).with_noun("name", "names")
  text + "To separate {files}: {copies} to make, {moved} to switch.\n"
}

pub fn of_space(needs: [Need]) -> Text {
  var text = ""
  for need in needs {
    text += if needs.size > 1 { "Space on the disk of {shown(need.folder)}" } else { "Space" }
    text += ": {size_text(need.bytes)} needed"
    if need.disk.total > 0 { text += ", {size_text(need.disk.available)} free" }
    if need.lacks_files() { text += ", but only {need.disk.files_free} inodes" }
    text += if need.fits() { ".\n" } else { ". That isn't enough.\n" }
  }

  text
}

// The last line of a run that has separated everything.
pub const all_clear = "No file crosses a boundary now, unless it's common.\n"

// The last line of a run that has separated the chosen shows, if that isn't everything.
pub const chosen_clear = "The chosen shows are separated now, but other shows still share files.\n"

pub fn of_outcome(progress: Progress, left: [Problem]) -> Text {
  claim result.starts_with("Made")

  copies = progress.copies.with_noun("copy", "copies")
  var text = "Made {copies} and switched {progress.names.with_noun("name", "names")}.\n"
  if left.is_empty() { return text }

  text += "\nStill shared:\n"
  for problem in left { text += "  {problem.line()}\n" }
  text
}

pub fn of_list(list: Boundaries) -> Text {
  if list.is_empty() { return "No boundaries are saved.\n" }

  var text = boundary_lines("shows-in", list.show_parents.keys())
  for role in Role.all {
    text += boundary_lines(
      role.option,
      list.roles.keys().filter(folder => list.roles[folder] == role),
    )
  }

  text
}

fn boundary_lines(option: Str, folders: [Text]) -> Text {
  folders
    .sorted_by(folder => system.raw_name_bytes(folder))
    .map(folder => "{option} {shown(folder)}\n")
    .join("")
}
