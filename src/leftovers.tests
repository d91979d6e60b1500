// Temporary files that the root's journal doesn't account for.
import server/scenarios { run_command }
import ./scene { linked_names, with_shop }

const leftover = ".unpick-0123456789abcdef"

test "both commands name a leftover, and apply exits with 1" with scenarios {
  (path, options) = each(("lear/{leftover}", ""), ("stock/{leftover}.old", "--common stock"))
  with_shop(["hamlet/cape", "lear/cape", path], () => {
    for (command, exit_code) in [("apply", 1), ("plan", 0)] {
      ended = run_command("{command} shop {options}")
      expect ended.exit_code == exit_code and ended.stdout == "Nothing needs separating.\n"
      expect named_in(ended.stderr) == [path] and ended.stderr.lines().size == 1
      expect linked_names().has(path)
    }
  })
}

test "a skipped folder has no leftovers, and nor is every hidden file one" with scenarios {
  with_shop(["hamlet/cape", "lear/cape", "attic/{leftover}", "lear/.unpick-notes"], () => {
    expect run_command("apply shop --skip attic")
      == scenarios.CommandResult { stdout: "Nothing needs separating.\n" }
  })
}

fn named_in(stderr: Str) -> List<Text> {
  stderr.lines()
    .filter(line => line.contains("left by an earlier run"))
    .map(line => copy line.trim_prefix("unpick: ").cut(':').0)
    .sorted()
}
