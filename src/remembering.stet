// The rules for changing a shop's saved boundaries.
import io
import ./boundaries { Boundaries }
import ./boundary_list
import ./names
import ./nesting
import ./options { Options }
import ./survey

pub type Refusal = has_other_role(folder: Text)

pub Refusal is Shown {
  fn text(self) -> LogLine {
    match self {
      :has_other_role(folder) => "{names.shown(folder)} can only be one of --show, --common and --skip, so first forget what's saved for it"
    }
  }
}

// Adds the typed boundaries to the list, and returns that.
pub fn remember(options: Options, path: Path) -> Boundaries {
  claim before io.Folder.open_to_edit(opened) { identical(opened, path) }

  root = io.Folder.open_to_edit(path)
  _locks = nesting.lock(root, path)
  saved = boundary_list.load(root) else Boundaries {}

  // The saved folders aren't checked, so that a renamed one can be added before it's forgotten.
  typed = options.typed(path)
  if survey.missing_folder(root, typed) is some(folder) { fail root.error(folder, :missing) }

  list = combined(saved, typed)
  boundary_list.save(root, list)
  list
}

fn combined(saved: Boundaries, typed: Boundaries) -> Boundaries {
  var both = saved
  for folder, role in typed.roles {
    if both.roles.get_or_insert(folder, role) != role { fail Refusal.has_other_role(folder) }
  }

  both.show_parents.add_all(typed.show_parents)
  both
}
