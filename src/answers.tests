// Answers that a change of the code's shape mustn't alter, and files that today's version wrote.
import bytes
import codec
import server/scenarios { CommandResult, run_command }
import ./scene { expect_refusal, files, left_journal, with_shop }

const capes: List<Text> = ["hamlet/cape", "lear/cape"]
const nothing = "Nothing needs separating.\n"

test "a remembered show ends the default, and keeps its role until it's forgotten" with scenarios {
  with_shop(capes, () => {
    before = files()
    expect run_command("remember shop --show lear") == CommandResult { stdout: "show lear\n" }
    expect_refusal("plan shop --only hamlet", ["hamlet"])
    expect_refusal("remember shop --skip lear", ["forget"])
    expect run_command("forget shop ./lear/")
      == CommandResult { stdout: "No boundaries are saved.\n" }
    expect files() == before
  })
}

test "junk under a list's name stops a run, unless its folder is skipped" with scenarios {
  with_shop(capes + ["attic/.unpick-boundaries"], () => {
    before = files()
    expect_refusal("apply shop", ["attic/.unpick-boundaries"])
    expect run_command("apply shop --skip attic") == CommandResult { stdout: nothing }
    expect files() == before
  })
}

test "plan only warns of a journal in the root, even a damaged one" with scenarios {
  with_shop(capes + [".unpick-journal"], () => {
    before = files()
    ended = run_command("plan shop")
    expect ended.exit_code == 0 and ended.stdout == nothing and ended.stderr.contains("unfinished")
    expect files() == before
  })
}

test "a private folder that no journal accounts for is named and kept" with scenarios {
  with_shop(capes + ["lear/.unpick-0123456789ABCDEF.d/copy"], () => {
    before = files()
    ended = run_command("apply shop")
    expect ended.exit_code == 1 and ended.stdout == nothing and files() == before
    expect ended.stderr.contains("lear/.unpick-0123456789ABCDEF.d")
  })
}

fn write_hex(path: Str, digits: [Text]) {
  scenarios.write_file(path, codec.from_hex(digits.join("")) else panic("that isn't hex"))
}

test "a list that was saved in January 2027 still opens" with scenarios {
  with_shop([], () => {
    write_hex("shop/.unpick-boundaries", [
      "00000000000000224ce2bacdd7705c00824d1c62c4614066446c656172c07b4b4573746f636bc02f49456174",
      "746963c099cb",
    ])
    expect run_command("boundaries shop").stdout
      == "shows-in .\nshow lear\ncommon stock\nskip attic\n"
  })
}

test "a journal that was saved in January 2027 still opens, with all that it holds" with scenarios {
  with_shop([], () => {
    write_hex("shop/.unpick-journal", [
      "833407c14df958a10378115922d8f4832473f9ace6e802826b3ab5b51f99e9d85137db46ef1f03221e6f2516",
      "7a858605077c0c8a3e354177defcfa1a35409819a4010000621b4812416b1b3d94041a0a832473f9ace6e804",
      "826b3ab5b51f99e9d85137db46ef1f03221e6f25167a858605077c0c8a3e354177defcfa1a2f409819a40100",
      "00621b4812416b1b3d94041a0aa203df30948164bc496c6561722f636170651a3040981ff538ba5a3ebdad5a",
      "4a6c6561722f67686f73741a3040981f37c01a60a04bdc68c0709560",
    ])
    found = left_journal() else panic("it doesn't open")
    expect found.moves[0].slots.map(slot => slot.spare())
      == ["lear/.unpick-5aadbd3e5aba38f5", "lear/.unpick-68dc4ba0601ac037"]
    expect scenarios.read_file_bytes("shop/.unpick-journal") == bytes.encode(found)
  })
}
