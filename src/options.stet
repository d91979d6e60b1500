// The command line.
import cli
import file_details
import ./boundaries { Boundaries, Role }
import ./caution { Caution }

// Breaks the hard links between shows, and keeps those within each show.
// Each DIR is relative to ROOT. Unless you name the shows, each folder directly in ROOT is one.
pub data Options {
  command: Command,
  shows: List<Text>,         // DIR is a show
  show_parents: List<Text>,  // each folder directly in DIR is a show
  common: List<Text>,        // a file that has a name in DIR stays shared
  skipped: List<Text>,       // DIR is in no show, so its files are left as they are
  only: List<Text>,          // separate the show DIR, and leave the other shows as they are
  verbose: Bool,             // list how the names of each file divide
}

pub type Command =
  | plan(root: cli.File)                  // report what's shared, and change nothing
  | apply(root: cli.File, Apply)          // report what's shared, and separate it
  | remember(root: cli.File)              // add boundaries to the list that's saved in ROOT
  | forget(root: cli.File, dir: Folders)  // remove all that's saved for each DIR
  | boundaries(root: cli.File)            // print the saved boundaries

pub type Folders = List<Text> where it.size > 0

pub data Apply {
  retries: Size = 3,     // how many more times to try a file that changes
  nobody_working: Bool,  // nobody is using the files, so a disk needn't be able to exchange names
}

pub Apply is cli.Cli

pub fn Apply.caution(self) -> Caution {
  if @nobody_working { :nobody_working } else { :full }
}

pub Options is cli.Cli {
  command as "COMMAND",
  shows as "--show DIR",
  show_parents as "--shows-in DIR",
  common as "--common DIR",
  skipped as "--skip DIR",
  only as "--only DIR",
  verbose as "-v --verbose"
}

// Says what's wrong if the options don't suit the command.
pub fn Options.misuse(self) -> LogLine? {
  has_boundaries = [@shows, @show_parents, @common, @skipped].any(typed => not typed.is_empty())
  match @command {
    :remember(_) | :forget(..) | :boundaries(_) if not @only.is_empty() =>
      "this command takes no --only, which is for plan and apply"
    :remember(_) if not has_boundaries => "remember needs --shows-in, --show, --common or --skip"
    :forget(..) | :boundaries(_) if has_boundaries =>
      "this command takes no --shows-in, --show, --common or --skip"
    else => none
  }
}

pub type BadFolder = not_relative(Text) | two_roles(Text)

pub BadFolder is Shown {
  fn text(self) -> LogLine {
    match self {
      :not_relative(folder) => "{folder} isn't a path relative to ROOT"
      :two_roles(folder) => "{folder} can only be one of --show, --common and --skip"
    }
  }
}

// The boundaries on the command line, without the default for shows.
pub fn Options.typed(self, root: Path) -> Boundaries {
  var declared = Boundaries {}
  declare(edit declared, root, @shows, :show)
  declare(edit declared, root, @common, :common)
  declare(edit declared, root, @skipped, :skipped)
  for parent in @show_parents { declared.show_parents.add(resolve(root, parent)) }
  declared
}

fn declare(edit declared: Boundaries, root: Path, arguments: [Text], role: Role) {
  for argument in arguments {
    folder = resolve(root, argument)
    if declared.roles.get_or_insert(folder, role) != role { fail BadFolder.two_roles(argument) }
  }
}

// Spells a folder as the survey will find it, with no `.`, `..` or symbolic link.
pub fn resolve(root: Path, argument: Str) -> Text {
  check_relative(argument)
  file_details.resolve_inside_text(root, argument, :follow)
}

// Spells a folder with no `.` or extra slash, whatever is on the disk.
pub fn tidy(argument: Str) -> Text {
  check_relative(argument)
  argument.split('/').filter(name => name is not "" | ".").join("/")
}

fn check_relative(argument: Str) {
  if argument.is_empty() or argument.starts_with("/") { fail BadFolder.not_relative(argument) }
}
