// Spells the hidden names that a run makes beside one of the user's. A later version has to clear
// up after this one, so each name has to stay known.
import ./names

const prefix = ".unpick-"
const tag_digits = 16

// A copy's name while it's in its workroom.
pub const copy_name = ".unpick-copy"
const former_copy_name = "copy"  // An earlier version may have left one.

// The name that's exchanged with the user's. Each of the others is this with an extension.
pub fn spare(tag: Int) -> Text {
  require tag >= 0

  "{prefix}{tag.hex(tag_digits)}"
}

// Holds the name's file during an exchange that takes several steps.
pub fn aside(spare_path: Str) -> Text { "{spare_path}.old" }

// A private folder, for a copy that nobody may reach until it's finished.
pub fn workroom(spare_path: Str) -> Text { "{spare_path}.d" }

// Each path that a copy may have left, however far it got. A folder comes after its files.
pub fn of_copy(spare_path: Str) -> [Text; 4] {
  folder = workroom(spare_path)
  ["{spare_path}", "{folder}/{copy_name}", "{folder}/{former_copy_name}", folder]
}

// The spare that a hidden name goes with.
pub fn spare_of(name: Str) -> Str {
  (stem, _) = name.cut_last('.')
  if stem.is_empty() { name } else { stem }
}

// Whether `path` is named as a spare is, with or without an extension.
pub fn is_temporary(path: Str) -> Bool {
  rest = names.last_of(path).strip_prefix(prefix) else return false
  (tag, _) = rest.cut('.')
  tag.size == tag_digits and tag.bytes.all(digit => digit.to_digit(16) is not none)
}

expect spare(0xab) == ".unpick-00000000000000ab"

expect [spare(7), aside(spare(7)), workroom(spare(7))].all(name => {
  is_temporary("lear/{name}") and spare_of(name) == spare(7)
})
