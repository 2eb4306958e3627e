// Runs the real main on a simulated machine. The tests here are of its options, files and exit
// codes. Those of each other topic are in command/, and share these helpers.
import server/scenarios {
  CommandResult, check_all_or_nothing, read_file, run_command, start_command, write_file,
}
import ./model
import ./reader { DrawnMap, all_text, read_maps }
import ./samples { villages }

pub fn write_places(lines: Str) { write_file("survey", model.separate_places(lines)) }

// The machine starts with a "survey" of two villages, and "elements" that has just church.
pub fn with_tool(scene: fn()) {
  scenarios.run(main, autostart: false, files: [("elements", "church: kil-, -kirk\n")], () => {
    write_places(villages())
    scene()
  })
}

pub fn complaint(exit_code: u8, message: Str) -> CommandResult {
  CommandResult { exit_code, stderr: "hexnames: {message}\n" }
}

// Saves this survey's map of hexagons a kilometer wide, and returns what the command says.
pub fn map_survey(file: Str, options: Str = "") -> CommandResult {
  write_file("survey", file)
  run_command("survey elements --width 1000 -o map.svg {options}")
}

pub fn saved_picture() -> Text { read_file("map.svg") else panic("it wasn't saved") }
pub fn saved_text() -> Text { all_text(saved_picture()) }
pub fn saved_map() -> DrawnMap { read_maps(saved_picture())[0] }

test "the picture is printed or saved" with scenarios {
  with_tool(() => {
    printed = run_command("survey elements")
    expect printed.exit_code == 0 and printed.stdout.starts_with("<svg ")
    expect printed.stdout.contains("<title>30 of 40 names (75%)</title>")
    expect printed.stdout.count("class='outline'") == 1
    expect run_command("survey elements -o map.svg").stdout == ""
    expect read_file("map.svg") == printed.stdout
  })
}

test "the width and the evidence can be chosen" with scenarios {
  with_tool(() => {
    expect run_command("survey elements --width 9000").stdout
      .contains("<title>30 of 80 names (38%)</title>")
    expect run_command("survey elements --width 2000 --evidence 80").stdout
      .contains("<title>0 of 40 names (0%), sparse and shown as 38%</title>")
  })
}

test "mistakes in the input are explained" with scenarios {
  with_tool(() => {
    write_file("bad", "name,lat,lon\nKilmore,95,0\n")
    expect run_command("bad elements")
      == complaint(1, "bad: line 2: the latitude \"95\" isn't a number from -90 to 90 degrees")
    expect run_command("survey bad") == complaint(
      1,
      "bad: line 1: expected an element and its spellings, as in church: kil-, -kirk",
    )
    expect run_command("survey elements --evidence 81") == complaint(
      1,
      "the survey has 80 names, and a hexagon needs 81. Lower --evidence, or give a --width",
    )
  })
}

test "a mistake's line number counts comments and blank rows" with scenarios {
  with_tool(() => {
    write_file("bad", "fort: rath-\n# Irish\nFort: dun\n")
    expect run_command("survey bad --evidence 2")
      == complaint(1, "bad: line 3: Fort is already listed")

    write_file("bad", "name\tlat\tlon\nKilmore\t53.99\t-7.41\n\t\t\nGort\t95\t-7.4\n")
    expect run_command("bad elements --evidence 2")
      == complaint(1, "bad: line 4: the latitude \"95\" isn't a number from -90 to 90 degrees")
  })
}

test "wrong files and options are refused" with scenarios {
  with_tool(() => {
    expect run_command("x elements") == complaint(2, "\"x\": no such file or folder")
    expect run_command("survey elements -o ./survey") == complaint(2, "--out is one of the inputs")
    expect run_command("survey elements -o elements") == complaint(2, "--out is one of the inputs")
    expect read_file("survey") == model.separate_places(villages())
    expect run_command("survey elements --width 0").exit_code == 2
    expect run_command("survey elements --evidence 1").exit_code == 2

    unwritten = run_command("survey elements -o missing/map.svg")
    expect unwritten.exit_code == 3 and unwritten.stderr.contains("couldn't write the picture")
    expect unwritten.stdout == "" and read_file("missing/map.svg") is none
  })
}

test "whatever fails, the saved picture is the old one or the new one" with scenarios {
  with_tool(() => {
    write_file("map.svg", "old")
    check_all_or_nothing("survey elements -o map.svg")
  })
}

test "a reader that goes away ends the tool with 141" with scenarios {
  with_tool(() => {
    process = start_command("survey elements")
    process.close_output()
    expect process.wait_for_exit(1m) == 141
  })
}
