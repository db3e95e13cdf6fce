// These tests run the real main on a simulated machine.
import server/scenarios { CommandResult, run_command }

fn with_tool(scene: fn()) { scenarios.run(main, autostart: false, scene) }

// The lines of a text, with one space between words.
fn squeezed(text: Str) -> List<Text> { text.lines().map(line => line.words().list().join(" ")) }

fn refusal(message: Str) -> CommandResult {
  CommandResult { exit_code: 2, stderr: "corrupt: {message}\n" }
}

test "map lists each field with its place, kind and value" with scenarios {
  with_tool(() => {
    mapped = run_command("map --demo trusting --volume small")
    lines = squeezed(mapped.stdout)
    expect mapped.exit_code == 0
    expect lines[0].starts_with("small: 22 structures, 132 fields")
    expect lines[2] == "0 0 superblock.magic magic 0x4c424550"
    expect lines.has("2 40 inode.direct[0] block 8")
    expect lines.has(`8 3 entry.name name "BOOT.CFG"`)
    expect not mapped.stdout.contains("nested")
  })
}

test "an allowance that the clean volume can't meet is refused" with scenarios {
  with_tool(() => {
    expect run_command("map --demo careful --steps 2")
      == refusal("on the undamaged volume small: list /: stopped after 2 steps")
  })
}
