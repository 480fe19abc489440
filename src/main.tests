// These tests run the real main on a simulated machine. puts.tests and shadows.tests have more, and
// use the helpers here.
import file_details
import json
import server/scenarios {
  CommandResult, check_concurrent, read_file, read_file_bytes, run_command, write_file,
}
import system { FakeDisk }
import ./samples { as_text }

pub fn with_tool(scene: fn()) {
  files: [(Str, [u8])] = [
    ("shades", "material a #102030 #405060 #708090\n"),
    ("shadow", "shadow #3b3a4a\n"),
    ("cube", "model cube\nlayer\na\n"),
    ("bar", "model bar\nlayer\naa\n"),
    ("part", "part dot\nlayer\na\n"),
    ("typo", "model cube\nlayer\n aq\n"),
  ]
  scenarios.run(main, autostart: false, files: files, scene)
}

// Writes three materials, and then these lines.
pub fn write_models(name: Str, lines: Str) {
  write_file(name, as_text("material a 101010;material b 201000;material c 001020;{lines}"))
}

pub fn saved_files(folder: Str = "out") -> List<List<u8>?> {
  [".svg", ".ppm", ".json", "-shadows.svg", "-shadows.ppm"].map(
    ending => read_file_bytes("{folder}/sheet{ending}")
  )
}

pub fn saved_index() -> formats.Index {
  json.decode<formats.Index>(read_file("out/sheet.json") else panic("no index"))
}

pub fn printed(lines: Str) -> CommandResult { CommandResult { stdout: as_text("{lines};") } }

pub fn expect_shown(lines: Str, wanted: Str) {
  with_tool(() => {
    write_models("m.txt", lines)
    expect run_command("m.txt --show m") == printed(wanted)
  })
}

pub fn expect_mistake(lines: Str, message: Str) {
  with_tool(() => {
    write_models("m.txt", lines)
    expect run_command("m.txt --out out") == CommandResult { exit_code: 1, stderr: "{message}\n" }
    expect saved_files().all(file => file is none)
  })
}

// Drawing a sheet, and refusing to.

test "it saves two sheets and their index" with scenarios {
  with_tool(() => {
    expect run_command("shades cube bar --out out --scale 2") == CommandResult {}
    index = saved_index()
    expect (index.scale, index.views.size, index.views[8].model[..]) == (2, 16, "bar")
    expect read_file("out/sheet.svg") is some(svg)
      and svg.contains(`viewBox="0 0 ` + "{index.width} {index.height}")
    expect read_file_bytes("out/sheet.ppm") is some(ppm)
      and ppm.starts_with("P6\n{index.width} {index.height}\n")
  })
}

test "the scale is 4 by default" with scenarios {
  with_tool(() => {
    expect run_command("shades cube -o out -s 4") == CommandResult {}
    wanted = saved_files()
    expect run_command("shades cube -o out") == CommandResult {}
    expect saved_files() == wanted
  })
}

test "a wrong command line" with scenarios {
  arguments = each("-o out", "shades cube", "shades cube -o out -s 0", "shades cube -o out -s 33")
  with_tool(() => { expect run_command(arguments).exit_code == 2 })
}

table Refusal | arguments: Str   | exit_code: u8 | message: Str {
  typo        | "shades typo"    | 1             | "typo:3:3: no material line above gives shades for this letter"
  twice       | "shades bar bar" | 1             | "bar:1: there's already a model with this name"
  no_models   | "shades"         | 1             | "sprites: there are no models to draw"
  only_parts  | "shades part"    | 1             | "sprites: there are no models to draw"
  missing     | "shades x"       | 2             | "sprites: \"x\": no such file or folder"
}

test "a refused run says why, and leaves the last sheet alone" with scenarios {
  refusal = each(Refusal.all)
  with_tool(() => {
    expect run_command("shades cube -o out") == CommandResult {}
    before = saved_files()
    expect run_command("{refusal.arguments} -o out")
      == CommandResult { exit_code: refusal.exit_code, stderr: "{refusal.message}\n" }
    expect saved_files() == before
  })
}

test "a wrong letter is reported with its own file, line and column" with scenarios {
  with_tool(() => {
    write_file("m.txt", "model m\nlayer\n  a.q\n")
    expect run_command("shades m.txt --out out") == CommandResult {
      exit_code: 1,
      stderr: "m.txt:3:5: no material line above gives shades for this letter\n",
    }
  })
}

test "a model of only air is reported before a later model's mistake" with scenarios {
  expect_mistake("model m;layer x2;..;model n;layer;q", "m.txt:4: this model has no cubes")
}

// Printing a model.

test "--show prints a model" with scenarios {
  with_tool(() => {
    expect run_command("shades cube bar --show bar")
      == CommandResult { stdout: "model bar\nlayer\naa\n" }
  })
}

test "--show prints no comments, indents, repeats or air above the cubes" with scenarios {
  with_tool(() => {
    shades = "material a 101010 606060  // no # is needed\r\nmaterial B #201000\r"
    layers = "layer x2  // twice\r\n  aB.\r\n  aaa\r\n\r\nlayer\n..B\n...\nlayer x3\n...\n..."
    write_file("m.txt", "{shades}// a step\rmodel step\n{layers}")
    expect run_command("m.txt --show step")
      == printed("model step;layer;aB.;aaa;layer;aB.;aaa;layer;..B;...")
  })
}

test "a refused --show prints and saves nothing" with scenarios {
  (arguments, exit_code) = each(
    ("cube --show bar", 2),
    ("cube --show cube -o out", 2),
    ("--show cube", 2),
    ("shadow cube --show cube --split-shadows", 2),
    ("bar typo --show bar", 1),
  )
  with_tool(() => {
    outcome = run_command("shades {arguments}")
    expect outcome.exit_code == exit_code and outcome.stdout == ""
    expect saved_files().all(file => file is none)
  })
}

// Which folder a save goes to.

test "a folder that can't be made" with scenarios {
  with_tool(() => { expect run_command("shades cube -o bar").exit_code == 3 })
}

test "a folder's name may end in /." with scenarios {
  with_tool(() => {
    expect run_command("shades cube --out made/.") == CommandResult {}
    outcome = run_command("made/sheet.json --show cube")
    expect outcome.exit_code == 1 and outcome.stderr.starts_with("made/sheet.json:1:")
  })
}

test "final dots in a folder's name change nothing, whether a save works or not" with scenarios {
  folder = each("new", "new/deep", "./new", "new.", "out", "out/..", "out/../out", ".", "/", "bar")
  dots = each("/.", "/./.", "//.", "/.//./.")
  inputs = each("cube", "cube shadow --split-shadows", "out/sheet.svg")
  with_tool(() => {
    expect run_command("shades shadow bar -o out -s 1 --split-shadows") == CommandResult {}
    write_file("out/sheet.svg", "model dot\nlayer\na\n")
    outcomes = [dots, ""].map(ending => {
      outcome = run_command("shades {inputs} -s 1 -o {folder}{ending}")
      (outcome, saved_files(folder))
    })

    expect outcomes[0] == outcomes[1]
  })
}

// What a save may replace or remove.

test "an input is never overwritten" with scenarios {
  name = each("sheet.svg", "sheet.ppm", "sheet.json")
  inputs = each("shades {name}", "shades {name} bar")
  with_tool(() => {
    write_file(name, "model cube\nlayer\na\n")
    expect run_command("{inputs} -o .") == CommandResult {
      exit_code: 2,
      stderr: "sprites: {name} is an input, and would be overwritten\n",
    }

    expect read_file(name) == "model cube\nlayer\na\n"
  })
}

test "a lone input with the index's name is never overwritten" with scenarios {
  with_tool(() => {
    write_models("sheet.json", "model cube;layer;a")
    expect run_command("sheet.json --out .") == CommandResult {
      exit_code: 2,
      stderr: "sprites: sheet.json is an input, and would be overwritten\n",
    }
  })
}

test "an input with a shadow sheet's name is never overwritten or removed" with scenarios {
  name = each("sheet-shadows.svg", "sheet-shadows.ppm")
  with_tool(() => {
    write_file(name, "model cube\nlayer\na\n")
    expect run_command("shades shadow {name} -o . --split-shadows") == CommandResult {
      exit_code: 2,
      stderr: "sprites: {name} is an input, and would be overwritten\n",
    }

    expect run_command("shades shadow {name} -o .") == CommandResult {}
    expect read_file(name) == "model cube\nlayer\na\n"
  })
}

test "of several inputs in the way, a save names the views, then the index, then the shadows"
    with scenarios {
  names = ["sheet.svg", "sheet.ppm", "sheet.json", "sheet-shadows.svg", "sheet-shadows.ppm"]
  in_the_way = names[each(0..5)..]
  with_tool(() => {
    for name in in_the_way { write_file(name, "") }
    inputs = in_the_way.reversed().join(" ")
    expect run_command("shades shadow cube {inputs} -o . --split-shadows").stderr
      == "sprites: {in_the_way[0]} is an input, and would be overwritten\n"
  })
}

test "a run without --split-shadows leaves no old shadow sheets beside its index" with scenarios {
  with_tool(() => {
    expect run_command("shades shadow bar -o out") == CommandResult {}
    wanted = saved_files()
    expect run_command("shades shadow cube -o out --split-shadows") == CommandResult {}
    expect run_command("shades shadow bar -o out") == CommandResult {}
    expect saved_files() == wanted and wanted[3..] == [none, none]
  })
}

test "a file with a shadow sheet's name is removed, whoever made it" with scenarios {
  with_tool(() => {
    write_models("out/sheet-shadows.svg", "model old;layer;a")
    expect run_command("shades shadow cube --out out") == CommandResult {}
    expect saved_files().map(file => file is not none) == [true, true, true, false, false]
    expect run_command("out/sheet-shadows.svg --show old") == CommandResult {
      exit_code: 2,
      stderr: "sprites: \"out/sheet-shadows.svg\": no such file or folder\n",
    }
  })
}

// An index always describes the sheets beside it.

test "two runs at once don't mix their files" with scenarios {
  (first, second) = (each("", "shadow --split-shadows"), each("", "shadow --split-shadows"))
  with_tool(() => {
    check_concurrent("shades cube -o out -s 1 {first}", "shades bar -o out -s 1 {second}")
  })
}

test "whatever fails, an index describes the sheets beside it" with scenarios {
  (earlier, later) = (each("", "shadow --split-shadows"), each("", "shadow --split-shadows"))
  with_tool(() => {
    expect run_command("shades bar -o out -s 1 {later}") == CommandResult {}
    wanted = saved_files()
    expect run_command("shades cube -o out -s 1 {earlier}") == CommandResult {}
    before = saved_files()

    outcome = simulate(() => run_command("shades bar -o out -s 1 {later}"))
    after = saved_files()
    if outcome.exit_code == 0 { expect after == wanted }
    expect after == before or after == wanted or read_file("out/sheet.json") is none

    expect run_command("shades bar -o out -s 1 {later}") == CommandResult {}
    expect saved_files() == wanted
  })
}

// What an output's name may be before a save.
type Occupant = nothing | file | hard_link | link_to_assets | link_to_ppm

fn outputs_of(run: Str) -> Outputs {
  views = SheetFiles { svg: "{run} svg", ppm: concat(["{run} ppm"]) }
  Outputs { views, shadows: none, index: "{run} json" }
}

fn texts_in(folder: Path) -> List<Text> {
  ["svg", "ppm", "json"].map(kind => io.read_text("{folder}/sheet.{kind}") catch e { "{e}" })
}

test "whatever has the outputs' names, no folder gets a mix of two runs"
    with Fs, Disk, FileInfo, FileControl = FakeDisk.new() {
  save("out/assets", outputs_of("old"), [])
  kinds: [Literal] = ["svg", "ppm", "json"]
  var has_link = false
  for kind in kinds {
    path: Path = "out/sheet.{kind}"
    occupant = each(Occupant.all)
    if occupant is :link_to_assets | :link_to_ppm { has_link = true }
    match occupant {
      :nothing => {}
      :file => io.save(path, "old {kind}")
      :hard_link => file_details.make_hard_link("out/assets/sheet.{kind}", path)
      :link_to_assets => file_details.make_symlink("assets/sheet.{kind}", path)
      :link_to_ppm => file_details.make_symlink("sheet.ppm", path)
    }
  }

  before = texts_in("out")
  var wanted: List<Text> = ["new svg", "new ppm", "new json"]
  save("out", outputs_of("new"), []) catch _ {
    expect has_link
    wanted = before
  }

  expect texts_in("out") == wanted
  expect texts_in("out/assets") == ["old svg", "old ppm", "old json"]
}
