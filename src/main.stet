// unpick: breaks the hard links that cross from one show's folder to another's.
import bytes
import cli
import file_details
import file_trees
import io
import sockets
import unix
import ./attempts
import ./batch { Progress }
import ./boundaries { Boundaries }
import ./boundary_list
import ./journal { Journal }
import ./lookup
import ./nesting
import ./options { Apply, Options }
import ./plan { Plan, nothing_crosses }
import ./problems { Problem }
import ./recovery
import ./remembering
import ./report
import ./scope { Scope }
import ./space
import ./survey { Survey }

const needs_attention: u8 = 1
const could_not_start: u8 = 2

// How long a run may take to clear up after a signal. After that, the next run does it.
const grace = 30s

// Only a name of the program's own is made, removed or exchanged. The rules for renames are on the
// two functions that may make them.
claim never uses io.Folder.rename except [apply, boundary_list.save]
claim before io.Folder.create_new(_, created, _, _, _) { created.contains(".unpick-") }
claim before file_details.make_hard_link_in(_, _, linked) { linked.contains(".unpick-") }
claim before io.Folder.remove(_, removed, _) { removed.contains(".unpick-") }
claim before io.Folder.swap(_, spare, _, _) { spare.contains(".unpick-") }
claim before io.Folder.save(_, saved, _, _, _) { saved == journal.file_name }

claim never uses boundary_list.save except [remembering.remember, remembering.forget]

// A journal only comes from an open file that root or this user owns.
claim before bytes.try_decode<Journal>(saved) {
  last io.File.read_all(file, _) returned contents
    and contents == saved
    and (last file_details.metadata_of<io.File>(asked) returned found
      and identical(asked, file)
      and (found.user == 0 or any unix.Process.user returned me { found.user == me }))
}

// None of these opens an existing file for writing, or loses a name in another way. Nor can any
// make a pipe, a socket or a device, whose ACL a copy would lose.
//
// They're listed one by one, since package.stet has to allow reading and editing anything. Only the
// first six take a Path, and none of those changes or reads a file, or lists a folder. The rest
// need an open file or folder, and no name can lead out of that.
claim never uses files except [
  nesting.lock,
  nesting.check_none_above,
  space.needs,
  file_details.resolve_inside_text,
  io.Folder.open_to_read,
  io.Folder.open_to_edit,
  io.Folder.subfolder,
  io.Folder.with_parent,
  io.Folder.exists,
  io.Folder.list_names,
  io.Folder.is_open_for_writing,
  io.Folder.open,
  io.File.read_all,
  io.File.read_at,
  io.File.read_exact,
  io.File.size,
  io.File.read_with,
  file_details.metadata_in,
  file_details.metadata_of,
  file_details.link_target_in,
  file_details.attributes,
  FileInfo.get_attribute,
  file_trees.walk_in,
  file_trees.metadata_of,
  io.Folder.remove,
  io.Folder.rename,
  io.Folder.swap,
  io.Folder.make_folders,
  io.Folder.create_new,
  io.File.write_at,
  io.File.resize,
  io.File.sync,
  io.File.close,
  file_details.make_hard_link_in,
  file_details.set_metadata,
  FileControl.any_link_in,
  FileControl.set_attribute,
  io.Folder.save,
  io.Folder.sync,
  io.Folder.sync_all,
  FileControl.sync_filesystem,
]

// Each command only opens the root, apart from the folders that are locked.
claim never uses io.Folder.open_to_read except [print_plan, read_list, nesting.lock]
claim never uses io.Folder.open_to_edit except [apply, remembering.remember, remembering.forget]

fn print_plan(options: Options, path: Path) -> u8 {
  claim never uses files except [files.read]
  claim before io.Folder.open_to_read(opened) { identical(opened, path) }

  root = io.Folder.open_to_read(path)
  nesting.check_none_above(path, :list)
  nesting.check_none_above(path, :journal)
  list = boundary_list.load(root)
  if journal.exists(root) {
    Log.line("unpick: a run is unfinished, so this plan may count its temporary files")
  }

  boundaries = remembering.for_run(root, path, options, list)
  chosen = scope.choose(root, path, options.only, boundaries)
  surveyed = Survey.of(root, boundaries)
  chosen.check_present(root)

  // A run may be at work meanwhile. Once its journal is gone, so are its temporary files.
  if not journal.exists(root) {
    for leftover in surveyed.temporary.filter(found => lookup.look(root, found) is not none) {
      Problem { paths: [leftover], trouble: :leftover }.print()
    }
  }

  plan = Plan.of(surveyed.files, chosen)
  needs = space.needs(path, plan.splits)
  io.write_stdout(
    report.of_plan(plan, chosen, options.verbose, list is not none) + report.of_space(needs)
  )
  0
}

// Whether the last survey, with the saved and the typed boundaries, found nothing to split in
// `within`.
spec fn is_last_survey_clear(within: Scope) -> Bool {
  last Survey.of(_, asked) returned found
    and nothing_crosses(found.files, within)
    and any remembering.for_run returned declared { identical(asked, declared) }
}

// Whether that holds of the shows that --only chose, or of every show if it wasn't given.
spec fn is_job_done(options: Options) -> Bool {
  last scope.choose(_, _, typed, _) returned chosen
    and identical(typed, options.only[..])
    and is_last_survey_clear(if options.only.is_empty() { :every_show } else { chosen })
}

spec fn is_chosen(used: Scope, options: Options) -> Bool {
  last scope.choose(_, _, typed, _) returned chosen
    and identical(typed, options.only[..])
    and identical(used, chosen)
}

// Whether no list was found above the root, and `used` keeps to the root's own, if it has one.
spec fn obeys_the_list(used: Boundaries) -> Bool {
  nesting.check_none_above(marker: :list) returned _
    and (last boundary_list.load returned list
      and if list is some(saved) { used.only_adds_common_to(saved.with_default()) })
}

fn apply(options: Options, path: Path, how: Apply) -> u8 {
  claim before io.Folder.open_to_edit(opened) { identical(opened, path) }

  // The list is read once the root is locked, and all that's settled or surveyed goes by it.
  claim before boundary_list.load(_) { nesting.lock returned _ }
  claim before recovery.recover(_, used, _, _, _, _) { obeys_the_list(used) }
  claim before Survey.of(_, used) { obeys_the_list(used) }

  // Nothing is settled or separated until --only has been accepted, and both go by its shows.
  claim before recovery.recover(_, _, used, _, _, _) { is_chosen(used, options) }
  claim before attempts.separate_all(_, _, _, used, _, _, _) { is_chosen(used, options) }

  // Only a temporary file is renamed, apart from a new link that becomes one.
  claim before io.Folder.rename(_, from, to, _, into) {
    from.contains(".unpick-") or (into is not none and to.contains(".unpick-"))
  }

  // No rename replaces one of the user's names, unless they've said that nobody is working.
  claim before io.Folder.rename(_, _, to, _, _) { to.contains(".unpick-") or how.nobody_working }

  // No copy is begun unless each disk that the plan uses has the bytes and the inodes for it.
  claim before attempts.separate_all(_, _, _, _, begun, _, _) {
    any space.needs(_, _) returned found { space.has_room(found, begun.splits) }
  }

  // It only says that it's done, or exits with 0, if its last survey found nothing to split.
  claim before io.write_stdout(text) {
    text != report.all_clear.bytes or is_last_survey_clear(:every_show)
  }

  claim before io.write_stdout(text) { text != report.chosen_clear.bytes or is_job_done(options) }
  claim if succeeds and result == 0 { is_job_done(options) }

  // It never exits with 0 after finding a leftover.
  claim if succeeds and result == 0 {
    every Survey.of returned found { found.temporary.is_empty() }
  }

  root = io.Folder.open_to_edit(path)
  _locks = nesting.lock(root, path)
  nesting.check_none_above(path, :list)
  nesting.check_none_above(path, :journal)

  var progress = Progress {}
  list = boundary_list.load(root)
  boundaries = remembering.for_run(root, path, options, list)
  chosen = scope.choose(root, path, options.only, boundaries)
  recovery.recover(
    root,
    boundaries,
    chosen,
    list is not none,
    how.caution(),
    edit progress.warnings,
  )
  surveyed = Survey.of(root, boundaries)
  progress.report_leftovers(surveyed.temporary)
  chosen.check_present(root)

  // The report comes first, because afterward nothing can tell who was sharing with whom.
  var plan = Plan.of(surveyed.files, chosen)
  needs = space.needs(path, plan.splits)
  io.write_stdout(
    report.of_plan(plan, chosen, options.verbose, list is not none) + report.of_space(needs)
  )
  if not needs.all(need => need.fits()) {
    return io.report(could_not_start, "unpick: the copies wouldn't fit, so none was made")
  }

  if plan.splits.is_empty() { return exit_code_when_clear(progress) }

  {
    left = attempts.separate_all(root, path, boundaries, chosen, edit plan, how, edit progress)
    io.write_stdout(report.of_outcome(progress, left))
    if not left.is_empty() { return needs_attention }

    io.write_stdout(if plan.others_cross { report.chosen_clear } else { report.all_clear })
    exit_code_when_clear(progress)
  } catch e {
    io.report(needs_attention, "unpick: stopped early, so run it again: {e}")
  }
}

fn exit_code_when_clear(progress: Progress) -> u8 {
  if progress.warnings.is_empty() and progress.leftovers.is_empty() { 0 } else { needs_attention }
}

fn read_list(path: Path) -> Boundaries {
  claim never uses files except [files.read]
  claim before io.Folder.open_to_read(opened) { identical(opened, path) }

  boundary_list.load(io.Folder.open_to_read(path)) else Boundaries {}
}

fn print_list(list: Boundaries) -> u8 {
  io.write_stdout(report.of_list(list))
  0
}

fn run(options: Options) -> u8 {
  // The only folder that's opened for editing is ROOT.
  claim before io.Folder.open_to_edit(opened) {
    options.command is :apply(root, _) | :remember(root) | :forget(root, _)
      and identical(opened, root.path())
  }

  claim if options.command is :plan(_) { apply never called }
  claim before apply(_, _, how) { options.command is :apply(_, asked) and how == asked }
  claim if succeeds and result == 0 and options.command is :apply(..) { is_job_done(options) }

  match options.command {
    :plan(root) => print_plan(options, root.path())
    :apply(root, how) => apply(options, root.path(), how)
    :remember(root) => print_list(remembering.remember(options, root.path()))
    :forget(root, folders) => print_list(remembering.forget(folders, root.path()))
    :boundaries(root) => print_list(read_list(root.path()))
  }
}

fn main() -> u8 {
  options = cli.read<Options>("unpick") catch e { return cli.report(e) }
  if options.misuse() is some(message) { return cli.report(cli.invalid("unpick", message)) }

  (exit_code, received) = sockets.until_signal([:int, :term, :hup], grace, () => {
    run(options) catch e { io.report(could_not_start, "unpick: {e}") }
  })

  if received is some(signal) { Signals.exit_with_signal(signal) }
  exit_code
}
