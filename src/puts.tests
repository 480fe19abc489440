// These tests run the real main on models that are built from parts.
import json
import server/scenarios { CommandResult, read_file, run_command, write_file }
import ./formats
import ./main { expect_mistake, expect_shown, printed, saved_files, with_tool, write_models }

test "a part can be shown, and gets no views" with scenarios {
  with_tool(() => {
    expect run_command("shades part --show dot")
      == CommandResult { stdout: "model dot\nlayer\na\n" }
    expect run_command("shades bar -o out") == CommandResult {}
    wanted = saved_files()
    expect run_command("shades part bar -o out") == CommandResult {}
    expect saved_files() == wanted
  })
}

test "a model is built from the pieces of an earlier file" with scenarios {
  with_tool(() => {
    write_models("kit.txt", "part forks;layer;b.b;b.b;model truck;layer;aaa;aaa")
    write_file("m.txt", "model lift\nput truck\nput forks at 0 -2 1\n")
    expect run_command("kit.txt m.txt --show lift")
      == printed("model lift;layer;...;...;aaa;aaa;...;...;layer;...;...;...;...;b.b;b.b")
  })
}

test "pieces turn, and the first gives its base to a model with no layers" with scenarios {
  puts = "put ell facing east;put ell facing west at 0 0 1;put ell facing north at 0 0 2"
  expect_shown(
    "part ell;layer;a..;abc;model m;{puts}",
    "model m;layer;..c.;..b.;.aa.;layer;.aa.;.b..;.c..;layer;....;.cba;...a",
  )
}

test "layers of only air give their base to a put" with scenarios {
  expect_shown("part dot;layer;a;model m;layer x2;..;put dot at 2..2 0 0", "model m.0;layer;...a")
}

test "paint swaps letters, a later cube wins, and air erases nothing" with scenarios {
  puts = "put tag paint a=b b=a;put tag at 2 0 0 paint a=b c=a"
  expect_shown("part tag;layer;a.b;model m;layer;cccc;layer;....;{puts}", "model m;layer;.bcbcb")
}

test "a turned row that spells a keyword is shown with air on each side" with scenarios {
  letters = "material l 111101;material y 111121;material e 111131;material r 111141"
  expect_shown(
    "{letters};part back;layer;reyal;model m;put back facing north",
    "model m;layer;.layer.",
  )
}

// Frames.

test "a piece brings its frames, and they advance with the put's" with scenarios {
  parts = "part dot;layer;b;part arm;layer;a;put dot at 0 -1..-2 0"
  expect_shown(
    "{parts};model m;put arm facing east at 0 0 1..0 paint b=c",
    "model m.0;layer;...;layer;.ac;model m.1;layer;..a.c",
  )
}

test "a range of one number gives one frame" with scenarios {
  expect_shown("part dot;layer;a;model m;put dot at 1..1 0 0", "model m.0;layer;..a")
}

test "puts may reach the limit, and only a model with frames has them in the index" with scenarios {
  with_tool(() => {
    sign = "material p 111111;material u 222222;material t 333333;model sign;layer;put"
    puts = "put dot at 127..128 0 0;put dot at -127 0 127"
    write_models("m.txt", "part dot;layer;a;{sign};model m;layer;bb;{puts}")
    expect run_command("m.txt --out out --scale 1") == CommandResult {}
    text = read_file("out/sheet.json") else panic("no index")
    views = json.decode<formats.Index>(text).views
    expect views.chunks(8).map(facings => facings[0].frame) == [none, 0, 1]
    expect text.count(`"frame"`) == 16
  })
}

// Mistakes.

test "a model can't be put into itself" with scenarios {
  expect_mistake(
    "model m;layer;a;put m at 1 0 0",
    "m.txt:7: no model or part with this name is finished above",
  )
}

test "a put can't go too far in any frame" with scenarios {
  expect_mistake(
    "part dot;layer;a;model m;layer;bb;put dot at 127..129 0 0",
    "m.txt:10: this puts a cube more than 128 cubes from the anchor",
  )
}

test "a put can't make frame counts differ" with scenarios {
  expect_mistake(
    "part dot;layer;a;part hop;put dot at 0 0 0..2;model m;put hop;put dot at 1..2 0 0",
    "m.txt:11: all the ranges and moving pieces in a model need the same number of frames",
  )
}

test "a row can't follow a put" with scenarios {
  expect_mistake(
    "part dot;layer;a;model m;layer;aa;put dot at 0 0 1;aa",
    "m.txt:11: layers and rows have to come before the first put",
  )
}
