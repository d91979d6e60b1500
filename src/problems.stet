// The reasons why a file wasn't separated, or needs its owner's attention.
import io

pub type Trouble = changed | being_written | not_faithful | special_file | failed(io.Error)

pub fn Trouble.message(self) -> Text {
  match self {
    :changed => "it kept changing while it was being copied"
    :being_written => "a program has it open for writing"
    :not_faithful => "a copy couldn't be given the same owner, mode and attributes"
    :special_file => "this kind of file can't be copied"
    :failed(cause) => cause.unquoted()
  }
}
