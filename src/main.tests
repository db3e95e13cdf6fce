// These tests run the real main on a simulated machine.
import exec { Script }
import server/scenarios { CommandResult, read_file_bytes, run_command, write_file }
import ./samples
import ./verdict { Symptom }

fn with_tool(scene: fn()) { scenarios.run(main, autostart: false, scene) }

// The lines of a text, with one space between words.
fn squeezed(text: Str) -> List<Text> { text.lines().map(line => line.words().list().join(" ")) }

fn refusal(message: Str) -> CommandResult {
  CommandResult { exit_code: 2, stderr: "corrupt: {message}\n" }
}

test "map lists each field with its place, kind and value" with scenarios {
  with_tool(() => {
    mapped = run_command("map --demo trusting --volume small")
    lines = squeezed(mapped.stdout)
    expect mapped.exit_code == 0
    expect lines[0].starts_with("small: 22 structures, 132 fields")
    expect lines[2] == "0 0 superblock.magic magic 0x4c424550"
    expect lines.has("2 40 inode.direct[0] block 8")
    expect lines.has(`8 3 entry.name name "BOOT.CFG"`)
    expect not mapped.stdout.contains("nested")
  })
}

test "an allowance that the clean volume can't meet is refused" with scenarios {
  with_tool(() => {
    expect run_command("map --demo careful --steps 2")
      == refusal("on the undamaged volume small: list /: stopped after 2 steps")
  })
}

test "run groups the trials by field and symptom, and exits with 1 for harm" with scenarios {
  with_tool(() => {
    ran = run_command("run --demo careful --volume small --field entry.name")
    expect ran.exit_code == 1

    // Each of 5 names gets 5 errors and its neighbors' names, of which there are 8 in all.
    expect squeezed(ran.stdout)[2..] == [
      "field checksum trials silent spread stray crash overrun hang noticed misreported harmless",
      "entry.name stale 33 . . . . . . 33 . .",
      "entry.name corrected 33 12 1 . . . . 21 . .",
      "total 66 12 1 . . . . 54 . .",
      "",
      "silent corruption, with an example for each field:",
      `entry.name corrected small:931 a bit flipped list /: lacks "BOOT.CFG", adds "COOT.CFG"`,
      "",
      "harm spread, with an example for each field:",
      "entry.name corrected small:979 a neighbor's value size /OLD.BIN: size 320, though it shouldn't exist",
      "",
      "12 of 66 trials did harm.",
    ]
  })
}

test "a driver that checks its checksums is never harmed while they're stale" with scenarios {
  with_tool(() => {
    expect run_command("run --demo trusting --volume small --checksums stale").exit_code == 0
  })
}

test "the table's totals count every trial that's listed, under each symptom" with scenarios {
  with_tool(() => {
    command = "run --demo trusting --volume nested --field folder --field bitmap"
    trials = run_command("{command} --list").stdout
    symptoms = trials.lines().map(line => line.cut_last('\t').1 else panic("no tab"))
    counts = Symptom.all.map(symptom => symptoms.count(names => names.split(',').has(symptom.name)))
    cells = counts.map(count => if count == 0 { "." } else { "{count}" }).join(" ")
    expect counts.sum() > symptoms.size
    expect squeezed(run_command(command).stdout).has("total {symptoms.size} {cells}")
  })
}

test "an overrun in a run is counted, has an example and is harm" with scenarios {
  with_tool(() => {
    ran = run_command("run --demo trusting --volume small --field folder.next --steps 500")
    lines = squeezed(ran.stdout)
    expect ran.exit_code == 1
    expect lines.has("folder.next corrected 6 1 . 2 . 1 . 2 . .")
    expect lines.has("step allowance exceeded, with an example for each field:")
    expect lines.has(
      "folder.next corrected small:656 its own block list /: stopped after 500 steps"
    )
  })
}

test "a misspelled field is refused" with scenarios {
  with_tool(() => {
    expect run_command("run --demo careful --field inode.siz")
      == refusal("no field or structure named inode.siz was found")
  })
}

test "replay shows a trial that was stopped, and saves its image" with scenarios {
  with_tool(() => {
    replayed = run_command("replay small:656 --demo trusting --steps 500 --save loop.img")
    expect replayed.exit_code == 1
    expect squeezed(replayed.stdout) == [
      "trial small:656",
      "field folder.next at block 8, byte 240",
      "was 0",
      "is 8 (its own block)",
      "checksum corrected",
      "",
      "mount ok: done",
      "list / stopped after 500 steps",
      "",
      "step allowance exceeded: list /: stopped after 500 steps",
    ]

    image = read_file_bytes("loop.img") else panic("it was saved")
    expect image.size == 256 * 256 and image.load_le16(8 * 256 + 240) == 8
    expect run_command("replay small:656 --demo careful").exit_code == 0
  })
}

test "a trial that doesn't exist is refused" with scenarios {
  with_tool(() => {
    for id in ["small:0", "small:99999", "tiny:1", "small"] {
      expect run_command("replay {id} --demo careful").exit_code == 2
    }
  })
}

test "an image never replaces a file" with scenarios {
  with_tool(() => {
    write_file("precious", "a")
    expect run_command("replay small:1 --demo careful --save precious").exit_code == 2
    expect read_file_bytes("precious") == ['a']
  })
}

test "a supplied driver needs a layout, and both have to work" with scenarios {
  with_tool(() => {
    Exec.register("d", Script { runnable: false })
    write_file("bad", "blocks many")
    write_file("good", pebble.layout_text)
    for options in ["", "--driver d", "--demo careful --layout good"] {
      expect run_command("run {options}") == refusal("give either --driver and --layout, or --demo")
    }

    expect run_command("run --driver d --layout none") == refusal(`"none": no such file or folder`)
    expect run_command("run --driver d --layout bad")
      == refusal("line 1 of the layout: expected a number from 1 to 4294967295")
    expect run_command("run --driver d --layout good")
      == refusal("can't start the driver: it's missing, or isn't a program")
  })
}

test "--halt takes a status from 1 to 255, and changes nothing for a demo" with scenarios {
  command = each("run --volume small --field entry", "map --volume small", "replay small:656")
  with_tool(() => {
    for status in ["0", "256", "-1", "1.5", "abort"] {
      refused = run_command("{command} --demo careful --halt {status}")
      expect refused.exit_code == 2 and refused.stdout == "" and refused.stderr.contains("--halt")
    }

    for status in [1, 255] {
      expect run_command("{command} --demo trusting --halt {status}")
        == run_command("{command} --demo trusting")
    }
  })
}

test "a driver that halts on a clean volume gets no trials" with scenarios {
  with_tool(() => {
    Exec.register("d", Script { code: 3 })
    write_file("good", pebble.layout_text)
    for command in ["run", "map", "replay small:1"] {
      expect run_command("{command} --driver d --layout good --halt 3")
        == refusal("on the undamaged volume small: format: the driver exited with code 3")
    }
  })
}

fn warning_of(structure: Str) -> Text {
  "corrupt: warning: no volume that was used has a structure named {structure}\n"
}

test "a run warns of a structure that it never found" with scenarios {
  with_tool(() => {
    ran = run_command("run --demo careful --volume small --checksums stale")
    expect ran.exit_code == 0 and ran.stderr == warning_of("indirect")
    expect ran.stdout.starts_with(
      "small: 22 structures, 132 fields, 2,160 steps allowed per trial\n"
    )
    expect ran.stdout.ends_with("\n0 of 532 trials did harm.\n")
  })
}

test "map warns of just the structures that it lists no field of" with scenarios {
  volumes =
    samples.Sample.all.filter(_ => each(false, true)).map(sample => "--volume {sample.name}")
  with_tool(() => {
    mapped = run_command("map --demo careful {volumes.join(" ")}")
    declared = layout.parse(pebble.layout_text).structures.keys()
    unlisted = declared.filter(name => not mapped.stdout.contains(" {name}."))
    expect mapped.exit_code == 0
      and mapped.stderr == unlisted.map(name => warning_of(name)).join("")
  })
}

test "a run of some fields, a replay and a refusal give no warning" with scenarios {
  with_tool(() => {
    expect run_command("run --demo careful --volume small --field bitmap").stderr == ""
    expect run_command("replay small:1 --demo careful").stderr == ""
    expect run_command("run --demo careful --volume small --field indirect")
      == refusal("no field or structure named indirect was found")
  })
}

const logger = """
  # A data logger.
  volume logger
    folder /LOG
    create /LOG/D\{i}.CSV 100 for 16   # D0.CSV to D15.CSV
    create /FW.BIN 2000

  changes
    append /LOG/D15.CSV 200 for 2
    remove /LOG/D0.CSV
    create /LOG/D16.CSV 100
  """

// Runs the careful demo on these recipes.
fn run_on(text: [u8], command: Str) -> CommandResult {
  write_file("mine", text)
  run_command("{command} --demo careful --recipes mine")
}

test "the user's own volume is run, and its trials can be replayed" with scenarios {
  with_tool(() => {
    ran = run_on(logger, "run --field folder.next --field indirect.position --steps 50000")
    expect ran.exit_code == 1
      and squeezed(ran.stdout) == [
        "logger: 68 structures, 526 fields, 50,000 steps allowed per trial",
        "",
        "field checksum trials silent spread stray crash overrun hang noticed misreported harmless",
        "folder.next stale 27 . . . . . . 27 . .",
        "folder.next corrected 27 1 . . . . . 26 . .",
        "indirect.position stale 2 . . . . . . 2 . .",
        "indirect.position corrected 2 . . . . . . 2 . .",
        "total 58 1 . . . . . 57 . .",
        "",
        "silent corruption, with an example for each field:",
        `folder.next corrected logger:2019 zero list /LOG: lacks "D15.CSV"`,
        "",
        "1 of 58 trials did harm.",
      ]

    replayed = run_on(logger, "replay logger:2019")
    expect replayed.exit_code == 1 and squeezed(replayed.stdout)[0] == "trial logger:2019"
    expect run_on(logger, "replay small:1") == run_command("replay small:1 --demo careful")
  })
}

test "samples come first, and then the user's volumes in the file's order" with scenarios {
  with_tool(() => {
    ran = run_on(
      "volume zeta\ncreate /A 1\nvolume v2\ncreate /A 2\nvolume alpha\nchanges\ncreate /A 0\n",
      "run --volume alpha --volume zeta --volume nested --field superblock.version --list",
    )

    expect ran.exit_code == 0
      and squeezed(ran.stdout) == ["nested", "zeta", "alpha"].flat_map(name => [
        "{name}:7 superblock.version stale an undefined choice noticed",
        "{name}:8 superblock.version corrected an undefined choice noticed",
      ])
  })
}

test "a volume may be bare, and is warned of like a sample" with scenarios {
  with_tool(() => {
    mapped = run_on("volume bare\n", "map --steps 500")
    lines = squeezed(mapped.stdout)
    expect mapped.exit_code == 0 and lines.size == 30
    expect lines[0] == "bare: 4 structures, 28 fields, 500 steps allowed per trial"
    expect lines[29] == "8 252 folder.crc checksum 0x1edf3e94"
    expect mapped.stderr == warning_of("entry") + warning_of("indirect") + warning_of("data")
  })
}

test "a mistake is refused by its line, even in a volume that isn't chosen" with scenarios {
  with_tool(() => {
    two = "volume good\ncreate /A 10\n\nvolume bad\ncreate /A 10\nwrite /A 11 1\nremove /B\n"
    expect run_on(two, "run --volume good")
      == refusal("line 6 of the recipes: the write starts past 10, where /A ends")

    long = "volume long\ncreate /A 0\nwrite /A 0 1 for 9998\nchanges\nappend /A 1\nappend /A 1\n"
    expect run_on(long, "run")
      == refusal("line 6 of the recipes: a volume may have at most 10,000 operations")
    expect run_on(concat(["volume v\ncreate /", [0xe9], " 1"]), "run")
      == refusal("line 2 of the recipes: expected a size, as a decimal number")
    expect run_command("run --demo careful --recipes none")
      == refusal(`"none": no such file or folder`)
  })
}

test "a volume that the driver can't build or change is refused" with scenarios {
  with_tool(() => {
    expect run_on(
      "volume big\ncreate /F\{i}.BIN 30000 for 2\nchanges\ncreate /C.BIN 30000\n",
      "run",
    ) == refusal("on the undamaged volume big: create /C.BIN: error: no space left")
  })
}

test "a volume that doesn't exist is refused" with scenarios {
  with_tool(() => {
    listed = "--volume has to be one of small, fragmented, crowded, nested"
    expect run_command("map --demo careful --volume logger") == refusal("{listed} (see --help)")
    expect run_on(logger, "run --volume small --volume log")
      == refusal("{listed}, logger (see --help)")
    expect run_on(logger, "replay log:1") == refusal("TRIAL isn't valid (see --help)")
  })
}

test "a recipe with a mistake runs no driver" with scenarios {
  with_tool(() => {
    Exec.register("d", Script {})
    write_file("flat", "flat\n{pebble.layout_text}")
    write_file("mine", logger)
    for command in ["run", "map", "replay small:1"] {
      expect run_command("{command} --driver d --layout flat --recipes mine")
        == refusal("line 3 of the recipes: the layout is flat, so there can't be a folder")
    }

    expect Exec.spawn.calls.is_empty()
    write_file("mine", "volume fine")
    _ = run_command("map --driver d --layout flat --recipes mine")
    expect not Exec.spawn.calls.is_empty()
  })
}

test "a demo that couldn't remove a file refuses to create it again" with scenarios {
  with_tool(() => {
    text = "volume v\ncreate /CFG 300\nchanges\nremove /CFG\ncreate /CFG 5\nappend /CFG 300 for 3"
    expect run_on(text, "run --checksums stale").exit_code == 0
  })
}
