// The whole command against a plain model of the rules, on generated trees and boundaries. The
// model calls none of the program's code.
import printf
import server/scenarios { main_host, run_command }
import ./scene {
  are_linked, contents_of, expect_refusal, files, linked_names, metadata_of, with_shop,
}
import ./shop

// The name ab begins with a, but that folder isn't in it.
table Folder | path: Str {
  top        | "."
  a          | "a"
  a_x        | "a/x"
  a_x_y      | "a/x/y"
  ab         | "ab"
  b          | "b"
  b_x        | "b/x"
}

table parent_of(folder: Folder) -> Folder? {
  :top            => none
  :a or :ab or :b => :top
  :a_x            => :a
  :a_x_y          => :a_x
  :b_x            => :b
}

// Each is named after its option.
type Role = show | common | skip

data Declared { roles: Map<Folder, Role>, show_parents: List<Folder> }

type Owner = show(Folder) | common(Folder) | nobody

fn Declared.arguments(self) -> Text {
  parents = @show_parents.map(folder => "--shows-in {folder.path}")
  (@roles.map((folder, role) => "--{role.name} {folder.path}") + parents).join(" ")
}

// What remember prints. Both tables are in the list's order.
fn Declared.listing(self) -> Text {
  var text = ""
  for folder in Folder.all {
    if @show_parents.has(folder) { text += "shows-in {folder.path}\n" }
  }

  for role in Role.all {
    for folder in Folder.all {
      if @roles.get(folder) == role { text += "{role.name} {folder.path}\n" }
    }
  }

  text
}

fn Declared.owner_of(self, folder: Folder) -> Owner {
  match @roles.get(folder) {
    some(:show) => return :show(folder)
    some(:common) => return :common(folder)
    some(:skip) => return :nobody
    none => {}
  }

  parent = parent_of(folder) else return :nobody
  names_no_show = @show_parents.is_empty() and not @roles.values().has(Role.show)
  if @show_parents.has(parent) or (parent is :top and names_no_show) { return :show(folder) }
  @owner_of(parent)
}

type FileNumber = Int where 0 <= it < 4

// A name is chosen if the run separates its show.
data Name { path: Text, owner: Owner, is_chosen: Bool }

// A file's names are in order.
data File { contents: Text, names: List<Name> }

fn File.is_common(self) -> Bool { @names.any(name => name.owner is :common(_)) }

fn File.owners(self) -> List<Owner> { Set.of(@names.map(name => name.owner)).keys() }

fn File.keeps_original(self, owner: Owner) -> Bool {
  rest = @names.filter(name => not name.is_chosen)
  @is_common()
    or if rest.is_empty() {
      owner == @names[0].owner
    } else {
      rest.any(name => name.owner == owner)
    }
}

fn File.copy_count(self) -> Int { @owners().count(owner => not @keeps_original(owner)) }

fn File.still_crosses(self) -> Bool {
  not @is_common() and @owners().count(owner => @keeps_original(owner)) > 1
}

fn File.sharers(self) -> Text {
  var all = List<Text>()
  for owner in @owners() {
    if owner is :show(folder) | :common(folder) { all.push(folder.path) }
  }

  all.sort()
  if @owners().has(Owner.nobody) { all.push("(outside)") }
  all.join(" + ")
}

fn sharing(heading: Str, shared: [File]) -> Text {
  if shared.is_empty() { return "" }
  rows = shared
    .group_by(file => file.sharers())
    .map((sharers, group) => "{group.size.with_noun("file", "files")} {sharers}")
  "{heading}\n{rows.join("\n")}\n\n"
}

// What plan prints, and what apply adds to that.
fn reports(tree: [File], only: [Folder]) -> (Text, Text) {
  leaking = tree.filter(file => file.copy_count() > 0)
  listed = tree.filter(file => only.is_empty() or file.names.any(name => name.is_chosen))
  common = listed.filter(file => file.is_common() and file.owners().size > 1)
  tables = sharing("Edits have been leaking between:", leaking)
    + sharing("Declared common, so these stay shared:", common)
  if leaking.is_empty() { return (tables + "Nothing needs separating.\n", "") }

  copies = tree.sum(file => file.copy_count()).with_noun("copy", "copies")
  moved = tree
    .sum(file => file.names.count(name => not file.keeps_original(name.owner)))
    .with_noun("name", "names")
  bytes = tree.sum(file => file.copy_count() * file.contents.size.round_up(512))
  plan =
    "To separate {leaking.size.with_noun("file", "files")}: {copies} to make, {moved} to switch.\n"
  space = "Space: {printf.format_size(bytes, :binary)} needed, 1.0 GiB free.\n"
  verdict = if tree.any(file => file.still_crosses()) {
    "The chosen shows are separated now, but other shows still share files."
  } else {
    "No file crosses a boundary now, unless it's common."
  }

  (tables + plan + space, "Made {copies} and switched {moved}.\n{verdict}\n")
}

// Each paragraph's lines, without their order or their padding, which main.tests covers.
fn facts(report: Str) -> List<List<Text>> {
  report.split_text("\n\n")
    .map(part => part.lines().map(line => line.words().list().join(" ")).sorted())
}

fn Declared.shows(self) -> List<Folder> {
  Folder.all.filter(folder => @owner_of(folder) == Owner.show(folder))
}

fn Declared.tree(self, drawn: [(Folder, FileNumber)], only: [Folder]) -> List<File> {
  var by_number = Map<Int, File>()
  for at, (folder, number) in drawn {
    edit file = by_number.get_or_insert(number, File {
      contents: "{number}".repeat(300 + 700 * number),
      names: [],
    })

    path = if folder is :top { "{at}" } else { "{folder.path}/{at}" }
    owner = @owner_of(folder)
    is_chosen = owner is :show(show) and (only.is_empty() or only.has(show))
    file.names.push(Name { path, owner, is_chosen })
    file.names.sort_by(name => name.path[..])
  }

  by_number.values()
}

const notes: List<Text> = ["a/x/y/notes", "ab/notes", "b/x/notes"]

fn add_files(tree: [File]) {
  main_host().run_function(
    () => for file in tree {
      shop.add_file(file.names.map(name => name.path).join(" "), file.contents)
    }
  )
}

fn check_against_model(declared: Declared, drawn: [(Folder, FileNumber)], only: [Folder]) {
  tree = declared.tree(drawn, only)
  with_shop(notes, () => {
    add_files(tree)
    is_saved = declared.arguments() != "" and each(false, true)
    if is_saved {
      expect run_command("remember shop {declared.arguments()}").stdout == declared.listing()
    }

    typed = if is_saved { "" } else { declared.arguments() }
    choice = only.map(folder => "--only {folder.path}").join(" ")
    var heading = if is_saved { "Using the saved boundaries.\n" } else { "" }
    if not only.is_empty() {
      chosen = Folder.all.filter(folder => only.has(folder)).map(folder => folder.path)
      heading += "Only these shows: {chosen.join(" + ")}\n"
    }

    main_host().edit_disk(disk => { disk.free_bytes = 1 << 30 })
    originals = tree.map(file => metadata_of(file.names[0].path).inode)
    (plan, outcome) = reports(tree, only)
    for (command, expected) in [("plan", plan), ("apply", plan + outcome)] {
      ended = run_command("{command} shop {typed} {choice}")
      expect ended.exit_code == 0
        and ended.stderr == ""
        and facts(ended.stdout) == facts(heading + expected)
    }

    expect files().size == (if is_saved { 4 } else { 3 }) + tree.sum(file => 1 + file.copy_count())
    for at, file in tree { expect_divided(file, originals[at]) }
  })
}

fn declare(roles: [(Folder, Role)], show_parents: [Folder]) -> Declared {
  // A generated list is seldom empty, and the default for --shows-in only applies then.
  Declared { roles: Map.of_pairs(copy roles), show_parents: each(copy show_parents, []) }
}

test "the report and the links afterward are the model's" (
  roles: List<(Folder, Role)>,
  show_parents: List<Folder>,
  drawn: List<(Folder, FileNumber)>,
) with scenarios {
  check_against_model(declare(roles, show_parents), drawn, only: [])
}

// These draw few roles, since a tree with many has few files that aren't common.
test "the report and the links after --only are the model's" (
  roles: [(Folder, Role); 2],
  show_parents: List<Folder>,
  drawn: List<(Folder, FileNumber)>,
  wanted: [Folder; 4],
) with scenarios {
  declared = declare(roles, show_parents)
  only = wanted.filter(folder => declared.shows().has(folder))
  check_against_model(declared, drawn, only)
}

test "only a show can be chosen" (roles: List<(Folder, Role)>, show_parents: List<Folder>)
    with scenarios {
  declared = declare(roles, show_parents)
  with_shop(notes, () => {
    for folder in Folder.all {
      command = "apply shop {declared.arguments()} --only {folder.path}"
      if declared.shows().has(folder) {
        expect run_command(command).exit_code == 0
      } else {
        expect_refusal(command, [folder.path, "isn't one of this run's shows"])
      }
    }
  })
}

test "one show at a time, in any order, leaves the links that a plain apply would" (
  roles: [(Folder, Role); 2],
  show_parents: List<Folder>,
  drawn: List<(Folder, FileNumber)>,
  turns: [u8; 7],
) with scenarios {
  declared = declare(roles, show_parents)
  tree = declared.tree(drawn, only: [])
  with_shop(notes, () => {
    add_files(tree)
    expect run_command("apply shop {declared.arguments()}").exit_code == 0
    at_once = linked_names()

    main_host().run_function(
      () => for name in tree.flat_map(file => file.names) { shop.root().remove(name.path) }
    )
    add_files(tree)
    for show in declared.shows().sorted_by(show => turns[Int(show)]) {
      others = tree.flat_map(file => file.names).filter(name => name.owner != Owner.show(show))
      inodes = others.map(name => metadata_of(name.path).inode)
      expect run_command("apply shop {declared.arguments()} --only {show.path}").exit_code == 0
      expect others.map(name => metadata_of(name.path).inode) == inodes
    }

    expect linked_names() == at_once
  })
}

fn expect_divided(file: File, original: Int) {
  for name in file.names {
    found = metadata_of(name.path)
    expect contents_of(name.path) == file.contents
    expect (found.inode == original) == file.keeps_original(name.owner)
    expect found.links == file.names.count(other => {
      other.owner == name.owner
        or (file.keeps_original(name.owner) and file.keeps_original(other.owner))
    })

    first = file.names.first_where(other => other.owner == name.owner) else panic("it has itself")
    expect are_linked([name.path, first.path])
  }
}
