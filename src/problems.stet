// The reasons why a file wasn't separated, or needs its owner's attention.
import io
import ./names

pub data Problem { paths: List<Text>, trouble: Trouble }

pub type Trouble =
  | changed
  | being_written
  | may_be_written
  | not_faithful
  | special_file
  | newly_linked
  | no_room
  | no_exchange
  | diverged
  | may_be_apart
  | lost_folder
  | may_lack_edit
  | stranded(beside: Text)
  | leftover
  | failed(io.Error)

// Some failures only mean that the tree is no longer as it was surveyed.
pub fn Trouble.of(cause: io.Error) -> Trouble {
  match cause.reason {
    :missing | :link | :not_folder | :is_folder | :not_file | :changed | :busy => :changed
    else => :failed(cause)
  }
}

fn Trouble.message(self) -> Text {
  match self {
    :changed => "it kept changing while it was being copied"
    :being_written => "a program has it open for writing"
    :may_be_written =>
      "nothing tells if it's open for writing, so when nobody is working, add --nobody-working"
    :not_faithful => "a copy couldn't be given the same owner, mode and attributes"
    :special_file => "this kind of file can't be copied"
    :newly_linked => "it was linked across a boundary during this run"
    :no_room => "the copies that are left to make no longer fit"
    :no_exchange =>
      "this disk can't exchange two names, so when nobody is working, add --nobody-working"
    :diverged => "it was changed while its names were being switched, so compare them by hand"
    :may_be_apart =>
      "not all of these names can be found, and they may have come apart, so check their links"
    :lost_folder => "this folder had unfinished work and can't be found, so if it's only away, check it for .unpick-* files"
    :may_lack_edit =>
      "the file that it was copied from has changed, so check if that was meant for it"
    :stranded(beside) => "this temporary file was kept, since it may hold an edit that no other file has, so compare it with {names.shown(beside)}"
    :leftover => "this was left by an earlier run, so remove it if it holds nothing that you need"
    :failed(cause) => cause.unquoted()
  }
}

pub fn Problem.line(self) -> Text {
  "{@paths.map(path => names.shown(path)).join(", ")}: {@trouble.message()}"
}

pub fn Problem.print(self) { io.print_error("unpick: {@line()}") }

// Reports what no later survey would find. It's printed at once, so that a kill can't lose it.
pub fn warn(edit warnings: List<Problem>, problem: Problem) {
  if warnings.has(problem) { return }
  problem.print()
  warnings.push(problem)
}

// Runs work whose failure concerns one file alone, so that only a cancel comes out as an io.Error.
pub fn of_one_file<T: Owned>(work: fn() -> T fails Trouble | io.Error) -> T {
  work() catch io.Error(cause) {
    if cause.reason is :canceled { fail cause }
    fail Trouble.of(cause)
  }
}
