// What a run insists on because people may be working, and so all that --nobody-working waives.
import io
import ./problems { Trouble }

// - `needs_one_step`: a save between the steps of an exchange would be overwritten.
// - `needs_to_see_writers`: one that nobody can see would stay on the file that its name has left.
// - `checks_given_file`: after an exchange, the change times tell whether the name was given a file
//   that was already spoiled. Several steps set those times apart, so a run that allows them leaves
//   this out, even on a disk that takes one.
pub table Caution | needs_one_step: Bool | needs_to_see_writers: Bool | checks_given_file: Bool {
  full            | true                 | true                       | true
  nobody_working  | false                | false                      | false
}

// Whether this run mustn't switch a regular file, since nothing tells if it's open for writing.
pub fn Caution.is_blind_to_writers(self, folder: io.Folder, path: Str) -> Bool {
  @needs_to_see_writers and folder.is_open_for_writing(path) is none
}

pub table Hazard | trouble: Trouble | reason: LogLine {
  several_steps  | :no_exchange     | "on a disk that can't exchange two names"
  unseen_writers | :may_be_written  | "and nothing tells if that's open for writing"
}

// The name at `path` was left as it is, since switching it is only safe when nobody is working.
pub data Unsafe { path: Text, hazard: Hazard }

// The user only sees this for a move that's half done. Any other gets its hazard's trouble.
pub Unsafe is Shown {
  fn text(self) -> LogLine {
    "settling the interrupted run would switch {@path}, {@hazard.reason}, so its journal is kept: when nobody is working, repeat it with --nobody-working"
  }
}
