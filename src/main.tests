// These tests run the real main on a simulated machine.
import file_details
import json
import server/scenarios {
  CommandResult, check_concurrent, read_file, read_file_bytes, run_command, write_file,
}
import system { FakeDisk }
import ./samples { as_text }

fn with_tool(scene: fn()) {
  files: [(Str, [u8])] = [
    ("shades", "material a #102030 #405060 #708090\n"),
    ("shadow", "shadow #3b3a4a\n"),
    ("cube", "model cube\nlayer\na\n"),
    ("bar", "model bar\nlayer\naa\n"),
    ("part", "part dot\nlayer\na\n"),
    ("typo", "model cube\nlayer\n aq\n"),
  ]
  scenarios.run(main, autostart: false, files: files, scene)
}

fn saved_files(folder: Str = "out") -> List<List<u8>?> {
  [".svg", ".ppm", ".json", "-shadows.svg", "-shadows.ppm"].map(
    ending => read_file_bytes("{folder}/sheet{ending}")
  )
}

fn saved_index() -> formats.Index {
  json.decode<formats.Index>(read_file("out/sheet.json") else panic("no index"))
}

test "it saves two sheets and their index" with scenarios {
  with_tool(() => {
    expect run_command("shades cube bar --out out --scale 2") == CommandResult {}
    index = saved_index()
    expect (index.scale, index.views.size, index.views[8].model[..]) == (2, 16, "bar")
    expect read_file("out/sheet.svg") is some(svg)
      and svg.contains(`viewBox="0 0 ` + "{index.width} {index.height}")
    expect read_file_bytes("out/sheet.ppm") is some(ppm)
      and ppm.starts_with("P6\n{index.width} {index.height}\n")
  })
}

table Refusal | arguments: Str   | exit_code: u8 | message: Str {
  typo        | "shades typo"    | 1             | "typo:3:3: no material line above gives shades for this letter"
  twice       | "shades bar bar" | 1             | "bar:1: there's already a model with this name"
  no_models   | "shades"         | 1             | "sprites: there are no models to draw"
  only_parts  | "shades part"    | 1             | "sprites: there are no models to draw"
  missing     | "shades x"       | 2             | "sprites: \"x\": no such file or folder"
}

test "a refused run says why, and leaves the last sheet alone" with scenarios {
  refusal = each(Refusal.all)
  with_tool(() => {
    expect run_command("shades cube -o out") == CommandResult {}
    before = saved_files()
    expect run_command("{refusal.arguments} -o out")
      == CommandResult { exit_code: refusal.exit_code, stderr: "{refusal.message}\n" }
    expect saved_files() == before
  })
}

test "a wrong command line" with scenarios {
  arguments = each("-o out", "shades cube", "shades cube -o out -s 0", "shades cube -o out -s 33")
  with_tool(() => { expect run_command(arguments).exit_code == 2 })
}

test "--show prints a model" with scenarios {
  with_tool(() => {
    expect run_command("shades cube bar --show bar")
      == CommandResult { stdout: "model bar\nlayer\naa\n" }
  })
}

test "a part can be shown, and gets no views" with scenarios {
  with_tool(() => {
    expect run_command("shades part --show dot")
      == CommandResult { stdout: "model dot\nlayer\na\n" }
    expect run_command("shades bar -o out") == CommandResult {}
    wanted = saved_files()
    expect run_command("shades part bar -o out") == CommandResult {}
    expect saved_files() == wanted
  })
}

// Writes three materials, and then these lines.
fn write_models(name: Str, lines: Str) {
  write_file(name, as_text("material a 101010;material b 201000;material c 001020;{lines}"))
}

fn printed(lines: Str) -> CommandResult { CommandResult { stdout: as_text("{lines};") } }

test "a model is built from the pieces of an earlier file" with scenarios {
  with_tool(() => {
    write_models("kit.txt", "part forks;layer;b.b;b.b;model truck;layer;aaa;aaa")
    write_file("m.txt", "model lift\nput truck\nput forks at 0 -2 1\n")
    expect run_command("kit.txt m.txt --show lift")
      == printed("model lift;layer;...;...;aaa;aaa;...;...;layer;...;...;...;...;b.b;b.b")
  })
}

fn expect_shown(lines: Str, wanted: Str) {
  with_tool(() => {
    write_models("m.txt", lines)
    expect run_command("m.txt --show m") == printed(wanted)
  })
}

test "pieces turn, and the first gives its base to a model with no layers" with scenarios {
  puts = "put ell facing east;put ell facing west at 0 0 1;put ell facing north at 0 0 2"
  expect_shown(
    "part ell;layer;a..;abc;model m;{puts}",
    "model m;layer;..c.;..b.;.aa.;layer;.aa.;.b..;.c..;layer;....;.cba;...a",
  )
}

test "paint swaps letters, a later cube wins, and air erases nothing" with scenarios {
  puts = "put tag paint a=b b=a;put tag at 2 0 0 paint a=b c=a"
  expect_shown("part tag;layer;a.b;model m;layer;cccc;layer;....;{puts}", "model m;layer;.bcbcb")
}

test "a piece brings its frames, and they advance with the put's" with scenarios {
  parts = "part dot;layer;b;part arm;layer;a;put dot at 0 -1..-2 0"
  expect_shown(
    "{parts};model m;put arm facing east at 0 0 1..0 paint b=c",
    "model m.0;layer;...;layer;.ac;model m.1;layer;..a.c",
  )
}

test "a turned row that spells a keyword is shown with air on each side" with scenarios {
  letters = "material l 111101;material y 111121;material e 111131;material r 111141"
  expect_shown(
    "{letters};part back;layer;reyal;model m;put back facing north",
    "model m;layer;.layer.",
  )
}

test "a range of one number gives one frame" with scenarios {
  expect_shown("part dot;layer;a;model m;put dot at 1..1 0 0", "model m.0;layer;..a")
}

test "puts may reach the limit, and only a model with frames has them in the index" with scenarios {
  with_tool(() => {
    sign = "material p 111111;material u 222222;material t 333333;model sign;layer;put"
    puts = "put dot at 127..128 0 0;put dot at -127 0 127"
    write_models("m.txt", "part dot;layer;a;{sign};model m;layer;bb;{puts}")
    expect run_command("m.txt --out out --scale 1") == CommandResult {}
    text = read_file("out/sheet.json") else panic("no index")
    views = json.decode<formats.Index>(text).views
    expect views.chunks(8).map(facings => facings[0].frame) == [none, 0, 1]
    expect text.count(`"frame"`) == 16
  })
}

fn expect_mistake(lines: Str, message: Str) {
  with_tool(() => {
    write_models("m.txt", lines)
    expect run_command("m.txt --out out") == CommandResult { exit_code: 1, stderr: "{message}\n" }
    expect saved_files().all(file => file is none)
  })
}

test "a model can't be put into itself" with scenarios {
  expect_mistake(
    "model m;layer;a;put m at 1 0 0",
    "m.txt:7: no model or part with this name is finished above",
  )
}

test "a put can't go too far in any frame" with scenarios {
  expect_mistake(
    "part dot;layer;a;model m;layer;bb;put dot at 127..129 0 0",
    "m.txt:10: this puts a cube more than 128 cubes from the anchor",
  )
}

test "a put can't make frame counts differ" with scenarios {
  expect_mistake(
    "part dot;layer;a;part hop;put dot at 0 0 0..2;model m;put hop;put dot at 1..2 0 0",
    "m.txt:11: all the ranges and moving pieces in a model need the same number of frames",
  )
}

test "a row can't follow a put" with scenarios {
  expect_mistake(
    "part dot;layer;a;model m;layer;aa;put dot at 0 0 1;aa",
    "m.txt:11: layers and rows have to come before the first put",
  )
}

test "a model of only air is reported before a later model's mistake" with scenarios {
  expect_mistake("model m;layer x2;..;model n;layer;q", "m.txt:4: this model has no cubes")
}

test "a wrong letter is reported with its own file, line and column" with scenarios {
  with_tool(() => {
    write_file("m.txt", "model m\nlayer\n  a.q\n")
    expect run_command("shades m.txt --out out") == CommandResult {
      exit_code: 1,
      stderr: "m.txt:3:5: no material line above gives shades for this letter\n",
    }
  })
}

test "--show prints no comments, indents, repeats or air above the cubes" with scenarios {
  with_tool(() => {
    shades = "material a 101010 606060  // no # is needed\r\nmaterial B #201000\r"
    layers = "layer x2  // twice\r\n  aB.\r\n  aaa\r\n\r\nlayer\n..B\n...\nlayer x3\n...\n..."
    write_file("m.txt", "{shades}// a step\rmodel step\n{layers}")
    expect run_command("m.txt --show step")
      == printed("model step;layer;aB.;aaa;layer;aB.;aaa;layer;..B;...")
  })
}

test "layers of only air give their base to a put" with scenarios {
  expect_shown("part dot;layer;a;model m;layer x2;..;put dot at 2..2 0 0", "model m.0;layer;...a")
}

test "a refused --show prints and saves nothing" with scenarios {
  (arguments, exit_code) = each(
    ("cube --show bar", 2),
    ("cube --show cube -o out", 2),
    ("--show cube", 2),
    ("shadow cube --show cube --split-shadows", 2),
    ("bar typo --show bar", 1),
  )
  with_tool(() => {
    outcome = run_command("shades {arguments}")
    expect outcome.exit_code == exit_code and outcome.stdout == ""
    expect saved_files().all(file => file is none)
  })
}

test "--split-shadows saves the views without their shadows, and a sheet of those" with scenarios {
  with_tool(() => {
    write_models("crate", "model crate;layer x2;aa;aa")
    expect run_command("crate --out out") == CommandResult {}
    unshadowed = saved_files()
    expect run_command("crate shadow --out out --split-shadows") == CommandResult {}
    expect saved_files()[..2] == unshadowed[..2]

    index = saved_index()
    (some(width), some(height)) = (index.shadow_width, index.shadow_height) else panic("no size")
    expect index.views.all(view => view.shadow is not none)
    expect read_file("out/sheet-shadows.svg") is some(svg)
      and svg.contains(`viewBox="0 0 ` + "{width} {height}")
      and svg.contains("#3b3a4a")
    expect read_file_bytes("out/sheet-shadows.ppm") is some(ppm)
      and ppm.starts_with("P6\n{width} {height}\n")
  })
}

test "a later file may give the shadow, and a painted copy shares each frame's" with scenarios {
  with_tool(() => {
    hop = "part dot;layer;a;model hop;put dot at 0 0 0..3"
    write_models("m.txt", "{hop};model rusty;put hop paint a=b")
    expect run_command("--split-shadows m.txt shadow --out out --scale 1") == CommandResult {}
    shadows = saved_index().views.map(view => view.shadow else panic("no shadow"))
    expect shadows[..32] == shadows[32..]

    // In the last frame, the shadow is too thin to get a pixel.
    expect shadows[0].width > 0
    expect shadows[24..32].all(shadow => shadow.width == 0 and shadow.height == 0)
  })
}

test "the key isn't the shadow color, on either sheet" with scenarios {
  with_tool(() => {
    write_file("magenta", "shadow #ff00ff\n")
    expect run_command("shades magenta cube -o out --split-shadows") == CommandResult {}
    expect saved_index().ppm_key == "#ff00fe"
    for name in ["sheet.ppm", "sheet-shadows.ppm"] {
      expect read_file_bytes("out/{name}") is some(ppm) and ppm.contains([0xff, 0x00, 0xfe])
    }
  })
}

test "a refused --split-shadows says why, and saves nothing" with scenarios {
  (inputs, message) = each(
    ("cube", "sprites: --split-shadows needs a shadow line, and no file has one"),
    ("shadow typo", "typo:3:3: no material line above gives shades for this letter"),
  )
  with_tool(() => {
    expect run_command("shades {inputs} --out out --split-shadows")
      == CommandResult { exit_code: 1, stderr: "{message}\n" }
    expect saved_files().all(file => file is none)
  })
}

test "a run without --split-shadows leaves no old shadow sheets beside its index" with scenarios {
  with_tool(() => {
    expect run_command("shades shadow bar -o out") == CommandResult {}
    wanted = saved_files()
    expect run_command("shades shadow cube -o out --split-shadows") == CommandResult {}
    expect run_command("shades shadow bar -o out") == CommandResult {}
    expect saved_files() == wanted and wanted[3..] == [none, none]
  })
}

test "an input with a shadow sheet's name is never overwritten or removed" with scenarios {
  name = each("sheet-shadows.svg", "sheet-shadows.ppm")
  with_tool(() => {
    write_file(name, "model cube\nlayer\na\n")
    expect run_command("shades shadow {name} -o . --split-shadows") == CommandResult {
      exit_code: 2,
      stderr: "sprites: {name} is an input, and would be overwritten\n",
    }

    expect run_command("shades shadow {name} -o .") == CommandResult {}
    expect read_file(name) == "model cube\nlayer\na\n"
  })
}

test "an input is never overwritten" with scenarios {
  name = each("sheet.svg", "sheet.ppm", "sheet.json")
  inputs = each("shades {name}", "shades {name} bar")
  with_tool(() => {
    write_file(name, "model cube\nlayer\na\n")
    expect run_command("{inputs} -o .") == CommandResult {
      exit_code: 2,
      stderr: "sprites: {name} is an input, and would be overwritten\n",
    }

    expect read_file(name) == "model cube\nlayer\na\n"
  })
}

test "a lone input with the index's name is never overwritten" with scenarios {
  with_tool(() => {
    write_models("sheet.json", "model cube;layer;a")
    expect run_command("sheet.json --out .") == CommandResult {
      exit_code: 2,
      stderr: "sprites: sheet.json is an input, and would be overwritten\n",
    }
  })
}

test "of several inputs in the way, a save names the views, then the index, then the shadows"
    with scenarios {
  names = ["sheet.svg", "sheet.ppm", "sheet.json", "sheet-shadows.svg", "sheet-shadows.ppm"]
  in_the_way = names[each(0..5)..]
  with_tool(() => {
    for name in in_the_way { write_file(name, "") }
    inputs = in_the_way.reversed().join(" ")
    expect run_command("shades shadow cube {inputs} -o . --split-shadows").stderr
      == "sprites: {in_the_way[0]} is an input, and would be overwritten\n"
  })
}

test "a file with a shadow sheet's name is removed, whoever made it" with scenarios {
  with_tool(() => {
    write_models("out/sheet-shadows.svg", "model old;layer;a")
    expect run_command("shades shadow cube --out out") == CommandResult {}
    expect saved_files().map(file => file is not none) == [true, true, true, false, false]
    expect run_command("out/sheet-shadows.svg --show old") == CommandResult {
      exit_code: 2,
      stderr: "sprites: \"out/sheet-shadows.svg\": no such file or folder\n",
    }
  })
}

test "the scale is 4 by default" with scenarios {
  with_tool(() => {
    expect run_command("shades cube -o out -s 4") == CommandResult {}
    wanted = saved_files()
    expect run_command("shades cube -o out") == CommandResult {}
    expect saved_files() == wanted
  })
}

test "a folder that can't be made" with scenarios {
  with_tool(() => { expect run_command("shades cube -o bar").exit_code == 3 })
}

test "a folder's name may end in /." with scenarios {
  with_tool(() => {
    expect run_command("shades cube --out made/.") == CommandResult {}
    outcome = run_command("made/sheet.json --show cube")
    expect outcome.exit_code == 1 and outcome.stderr.starts_with("made/sheet.json:1:")
  })
}

test "final dots in a folder's name change nothing, whether a save works or not" with scenarios {
  folder = each("new", "new/deep", "./new", "new.", "out", "out/..", "out/../out", ".", "/", "bar")
  dots = each("/.", "/./.", "//.", "/.//./.")
  inputs = each("cube", "cube shadow --split-shadows", "out/sheet.svg")
  with_tool(() => {
    expect run_command("shades shadow bar -o out -s 1 --split-shadows") == CommandResult {}
    write_file("out/sheet.svg", "model dot\nlayer\na\n")
    outcomes = [dots, ""].map(ending => {
      outcome = run_command("shades {inputs} -s 1 -o {folder}{ending}")
      (outcome, saved_files(folder))
    })

    expect outcomes[0] == outcomes[1]
  })
}

test "two runs at once don't mix their files" with scenarios {
  (first, second) = (each("", "shadow --split-shadows"), each("", "shadow --split-shadows"))
  with_tool(() => {
    check_concurrent("shades cube -o out -s 1 {first}", "shades bar -o out -s 1 {second}")
  })
}

test "whatever fails, an index describes the sheets beside it" with scenarios {
  (earlier, later) = (each("", "shadow --split-shadows"), each("", "shadow --split-shadows"))
  with_tool(() => {
    expect run_command("shades bar -o out -s 1 {later}") == CommandResult {}
    wanted = saved_files()
    expect run_command("shades cube -o out -s 1 {earlier}") == CommandResult {}
    before = saved_files()

    outcome = simulate(() => run_command("shades bar -o out -s 1 {later}"))
    after = saved_files()
    if outcome.exit_code == 0 { expect after == wanted }
    expect after == before or after == wanted or read_file("out/sheet.json") is none

    expect run_command("shades bar -o out -s 1 {later}") == CommandResult {}
    expect saved_files() == wanted
  })
}

// What an output's name may be before a save.
type Occupant = nothing | file | hard_link | link_to_assets | link_to_ppm

fn outputs_of(run: Str) -> Outputs {
  views = SheetFiles { svg: "{run} svg", ppm: concat(["{run} ppm"]) }
  Outputs { views, shadows: none, index: "{run} json" }
}

fn texts_in(folder: Path) -> List<Text> {
  ["svg", "ppm", "json"].map(kind => io.read_text("{folder}/sheet.{kind}") catch e { "{e}" })
}

test "whatever has the outputs' names, no folder gets a mix of two runs"
    with Fs, Disk, FileInfo, FileControl = FakeDisk.new() {
  save("out/assets", outputs_of("old"), [])
  kinds: [Literal] = ["svg", "ppm", "json"]
  var has_link = false
  for kind in kinds {
    path: Path = "out/sheet.{kind}"
    occupant = each(Occupant.all)
    if occupant is :link_to_assets | :link_to_ppm { has_link = true }
    match occupant {
      :nothing => {}
      :file => io.save(path, "old {kind}")
      :hard_link => file_details.make_hard_link("out/assets/sheet.{kind}", path)
      :link_to_assets => file_details.make_symlink("assets/sheet.{kind}", path)
      :link_to_ppm => file_details.make_symlink("sheet.ppm", path)
    }
  }

  before = texts_in("out")
  var wanted: List<Text> = ["new svg", "new ppm", "new json"]
  save("out", outputs_of("new"), []) catch _ {
    expect has_link
    wanted = before
  }

  expect texts_in("out") == wanted
  expect texts_in("out/assets") == ["old svg", "old ppm", "old json"]
}
