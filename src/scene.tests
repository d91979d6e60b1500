// Helpers that run the real main on a simulated machine, which has a tree in the folder `shop`.
import bytes
import sim
import unix { Metadata }
import server/scenarios { CommandResult, main_host, run_command, start_command }
import ./journal { Journal }
import ./main
import ./shop
import ./slots { Slot }

// Starts with a file for each list of names, which holds that list as its contents.
pub fn with_shop(groups: [Text], scene: fn()) {
  scenarios.run(main.main, autostart: false, () => {
    main_host().run_function(() => {
      _ = shop.root()
      for paths in groups { shop.add_file(paths, paths) }
    })

    scene()
  })
}

pub fn files() -> List<Text> { main_host().run_function(() => shop.files()) }

// The names of each file: "a/cape b/cape".
pub fn linked_names() -> List<Text> { files().map(file => copy file.cut('=').0) }

// The paths of show b's files, including hidden ones.
pub fn names_in_b() -> List<Text> {
  entries = main_host().run_function(() => shop.root().walk(enter: path => path != "a"))
  entries
    .filter(entry => entry.stat.kind is :file and entry.name.starts_with("b/"))
    .map(entry => entry.name)
}

pub fn contents_of(path: Str) -> Text {
  main_host().run_function(() => shop.root().read_text(path))
}

pub fn metadata_of(path: Str) -> Metadata { main_host().run_function(() => shop.metadata(path)) }

pub fn are_linked(paths: [Text]) -> Bool {
  paths.all(path => metadata_of(path).inode == metadata_of(paths[0]).inode)
}

// The command has to exit with 2, change nothing, and print only a message with all of these parts.
pub fn expect_refusal(command: Str, parts: [Text]) {
  before = files()
  ended = run_command(command)
  expect ended.exit_code == 2 and ended.stdout == "" and files() == before
  for part in parts { expect ended.stderr.contains(part) }
}

// Sets whether the disk can exchange two names, and returns the command that separates files there.
pub fn apply_on_disk(can_swap: Bool) -> Text {
  main_host().edit_disk(disk => { disk.supports_swaps = can_swap })
  if can_swap { "apply shop" } else { "apply shop --nobody-working" }
}

// More file operations than a run on one small file makes.
pub const most_operations = 520

// Pauses `run` just before this file operation, and calls `interrupt` there. That has no result if
// the run ended first. A run that gets as far as `limit` fails the test, so one that pauses at each
// operation up to it leaves none out.
fn pause_at<A, B>(
  operation: Int,
  limit: Int,
  run: concurrent fn() -> A,
  interrupt: concurrent fn() -> B,
) -> (A, B?) {
  (ended, interrupted) = sim.pause_at_file_operation(operation, 1m, run, _ => interrupt())
  expect interrupted is none or operation < limit
  (ended, interrupted)
}

// Runs the command, with `interrupt` just before this file operation.
pub fn interrupt_at<T>(
  operation: Int,
  command: Str,
  interrupt: concurrent fn() -> T,
) -> (CommandResult, T?) {
  pause_at(operation, most_operations, () => run_command(command), interrupt)
}

// Runs the command, with `interrupt` just before each of its file operations in turn.
pub fn interrupt_a_run<T>(
  command: Str,
  interrupt: concurrent fn() -> T,
  limit: Int = most_operations,
) -> (CommandResult, T?) {
  pause_at(each(1..=limit), limit, () => run_command(command), interrupt)
}

// Kills a run just before each of its file operations in turn. Returns false if it ended first.
pub fn kill_a_run(command: Str = "apply shop") -> Bool {
  killed = start_command(command)
  (_, kill) = pause_at(
    each(1..=most_operations),
    most_operations,
    () => killed.wait_for_exit(2m),
    () => scenarios.kill(),
  )
  kill is not none
}

// Presses Ctrl-C just before each of a run's file operations in turn, and waits for it to end.
pub fn cancel_a_run(command: Str, limit: Int = most_operations) {
  process = start_command(command)
  _ = pause_at(each(1..=limit), limit, () => process.wait_for_exit(2m), () => process.signal(:int))
}

// Leaves the shop as a kill would, once `count` of the names b/p/x, b/q/x and b/r/x had been
// switched from a/x.
pub fn leave_half_switched(count: Int) {
  main_host().run_function(() => {
    slots = ["b/p/x", "b/q/x", "b/r/x"].map(name => Slot.new(shop.root(), name))
    shop.kill_after(count, shop.stage(slots))
  })
}

// The journal that a killed run has left, if any.
pub fn left_journal() -> Journal? {
  bytes.try_decode<Journal>(try scenarios.read_file_bytes("shop/{journal.file_name}"))
}
