// The reasons why a file wasn't separated, or needs its owner's attention.
import io

pub data Problem { paths: List<Text>, trouble: Trouble }

pub type Trouble =
  | changed
  | being_written
  | not_faithful
  | special_file
  | diverged
  | stranded
  | failed(io.Error)

// Some failures only mean that the tree is no longer as it was surveyed.
pub fn Trouble.of(cause: io.Error) -> Trouble {
  match cause.reason {
    :missing | :link | :not_folder | :is_folder | :not_file | :changed | :busy => :changed
    else => :failed(cause)
  }
}

pub fn Trouble.message(self) -> Text {
  match self {
    :changed => "it kept changing while it was being copied"
    :being_written => "a program has it open for writing"
    :not_faithful => "a copy couldn't be given the same owner, mode and attributes"
    :special_file => "this kind of file can't be copied"
    :diverged => "it was edited while its names were being switched, so compare them by hand"
    :stranded => "this temporary file was kept, since it may hold an edit that no other file has"
    :failed(cause) => cause.unquoted()
  }
}

// Runs work whose failure concerns one file alone, so that only a cancel comes out as an io.Error.
pub fn of_one_file<T: Owned>(work: fn() -> T fails Trouble | io.Error) -> T {
  work() catch io.Error(cause) {
    if cause.reason is :canceled { fail cause }
    fail Trouble.of(cause)
  }
}
