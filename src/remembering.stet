// The rules for changing a shop's saved boundaries, and for using them in a run.
import io
import ./boundaries { Boundaries }
import ./boundary_list
import ./names
import ./nesting
import ./options { Options, resolve, tidy }
import ./presence

pub type Refusal =
  | has_other_role(folder: Text)
  | nothing_to_forget(argument: Text)
  | not_saved(option: Text, folder: Text)
  | missing(folder: Text)

pub Refusal is Shown {
  fn text(self) -> LogLine {
    match self {
      :has_other_role(folder) => "{names.shown(folder)} can only be one of --show, --common and --skip, so first forget what's saved for it"
      :nothing_to_forget(argument) => "{argument} isn't among the saved boundaries"
      :not_saved(option, folder) => "--{option} {names.shown(folder)} isn't among the saved boundaries, so leave it out, or add it with unpick remember"
      :missing(folder) => "the saved folder {folder} is missing, so put it back, or take it off the list with unpick forget. If it has moved, remember its new name first"
    }
  }
}

// Adds the typed boundaries to the list, and returns that.
pub fn remember(options: Options, path: Path) -> Boundaries {
  claim before io.Folder.open_to_edit(opened) { identical(opened, path) }
  claim never uses files except [
    files.read,
    io.Folder.open_to_edit,
    nesting.lock,
    boundary_list.save,
  ]
  claim before boundary_list.load(_) { nesting.lock returned _ }
  claim if succeeds {
    last boundary_list.save(_, written) returned _ and identical(written, result)
  }

  root = io.Folder.open_to_edit(path)
  _locks = nesting.lock(root, path)
  saved = boundary_list.load(root) else Boundaries {}
  nesting.check_none_above(path, :list)

  // The saved folders aren't checked, so that a renamed one can be added before it's forgotten.
  typed = options.typed(path)
  presence.check_declared(root, typed)

  list = combined(saved, typed)
  boundary_list.save(root, list)
  list
}

// Removes all that's saved for each folder, and returns what's left.
pub fn forget(arguments: [Text], path: Path) -> Boundaries {
  claim before io.Folder.open_to_edit(opened) { identical(opened, path) }
  claim never uses files except [
    files.read,
    io.Folder.open_to_edit,
    nesting.lock,
    boundary_list.save,
  ]
  claim before boundary_list.load(_) { nesting.lock returned _ }
  claim if succeeds {
    last boundary_list.save(_, written) returned _ and identical(written, result)
  }

  root = io.Folder.open_to_edit(path)
  _locks = nesting.lock(root, path)
  saved = boundary_list.load(root) else Boundaries {}

  list = without(saved, arguments.map(argument => saved_folder(saved, path, argument)))
  boundary_list.save(root, list)
  list
}

// The spelling is tried first, since the folder may be gone, or a link may have taken its place.
fn saved_folder(saved: Boundaries, root: Path, argument: Str) -> Text {
  spelled = tidy(argument)
  if saved.declares(spelled) { return spelled }

  refusal = Refusal.nothing_to_forget(argument)
  if spelled.is_empty() { fail refusal }
  resolved = resolve(root, spelled) catch io.Error { reason: :missing, .. } { fail refusal }
  if not saved.declares(resolved) { fail refusal }
  resolved
}

fn without(saved: Boundaries, folders: [Text]) -> Boundaries {
  var rest = saved
  rest.roles.retain((folder, _) => not folders.has(folder))
  rest.show_parents.retain(folder => not folders.has(folder))
  rest
}

// The boundaries that plan and apply go by. `list` is the root's, if it has one. A missing
// folder is refused here, before anything is settled, since it may only be away.
pub fn for_run(root: io.Folder, path: Path, options: Options, list: Boundaries?) -> Boundaries {
  claim if succeeds and list is some(saved) { result.only_adds_common_to(saved.with_default()) }

  if list is some(saved) and presence.missing_declared(root, saved) is some(folder) {
    fail Refusal.missing(folder)
  }

  typed = options.typed(path)
  used = if list is some(saved) { with_typed(saved, typed) } else { typed.with_default() }
  presence.check_declared(root, typed)
  used
}

// Only a common folder can be added for one run, since any other boundary could cut more links.
fn with_typed(saved: Boundaries, typed: Boundaries) -> Boundaries {
  claim if succeeds { result.only_adds_common_to(saved.with_default()) }

  for folder in typed.show_parents {
    if not saved.show_parents.has(folder) { fail Refusal.not_saved("shows-in", folder) }
  }

  for folder, role in typed.roles {
    if role is not :common and saved.roles.get(folder) != role {
      fail Refusal.not_saved(role.option, folder)
    }
  }

  combined(saved.with_default(), typed)
}

fn combined(saved: Boundaries, typed: Boundaries) -> Boundaries {
  // It has all that was saved or typed, and nothing else.
  claim if succeeds {
    (every folder, role in saved.roles { result.roles.get(folder) == role })
      and (every folder, role in typed.roles { result.roles.get(folder) == role })
      and every folder, _ in result.roles { saved.roles.has(folder) or typed.roles.has(folder) }
  }

  claim if succeeds {
    every folder: Text {
      result.show_parents.has(folder)
        == (saved.show_parents.has(folder) or typed.show_parents.has(folder))
    }
  }

  var both = saved
  for folder, role in typed.roles {
    if both.roles.get_or_insert(folder, role) != role { fail Refusal.has_other_role(folder) }
  }

  both.show_parents.add_all(typed.show_parents)
  both
}
