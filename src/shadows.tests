// These tests run the real main with --split-shadows.
import server/scenarios { CommandResult, read_file, read_file_bytes, run_command, write_file }
import ./main { saved_files, saved_index, with_tool, write_models }

test "--split-shadows saves the views without their shadows, and a sheet of those" with scenarios {
  with_tool(() => {
    write_models("crate", "model crate;layer x2;aa;aa")
    expect run_command("crate --out out") == CommandResult {}
    unshadowed = saved_files()
    expect run_command("crate shadow --out out --split-shadows") == CommandResult {}
    expect saved_files()[..2] == unshadowed[..2]

    index = saved_index()
    (some(width), some(height)) = (index.shadow_width, index.shadow_height) else panic("no size")
    expect index.views.all(view => view.shadow is not none)
    expect read_file("out/sheet-shadows.svg") is some(svg)
      and svg.contains(`viewBox="0 0 ` + "{width} {height}")
      and svg.contains("#3b3a4a")
    expect read_file_bytes("out/sheet-shadows.ppm") is some(ppm)
      and ppm.starts_with("P6\n{width} {height}\n")
  })
}

test "a later file may give the shadow, and a painted copy shares each frame's" with scenarios {
  with_tool(() => {
    hop = "part dot;layer;a;model hop;put dot at 0 0 0..3"
    write_models("m.txt", "{hop};model rusty;put hop paint a=b")
    expect run_command("--split-shadows m.txt shadow --out out --scale 1") == CommandResult {}
    shadows = saved_index().views.map(view => view.shadow else panic("no shadow"))
    expect shadows[..32] == shadows[32..]

    // In the last frame, the shadow is too thin to get a pixel.
    expect shadows[0].width > 0
    expect shadows[24..32].all(shadow => shadow.width == 0 and shadow.height == 0)
  })
}

test "the key isn't the shadow color, on either sheet" with scenarios {
  with_tool(() => {
    write_file("magenta", "shadow #ff00ff\n")
    expect run_command("shades magenta cube -o out --split-shadows") == CommandResult {}
    expect saved_index().ppm_key == "#ff00fe"
    for name in ["sheet.ppm", "sheet-shadows.ppm"] {
      expect read_file_bytes("out/{name}") is some(ppm) and ppm.contains([0xff, 0x00, 0xfe])
    }
  })
}

test "a refused --split-shadows says why, and saves nothing" with scenarios {
  (inputs, message) = each(
    ("cube", "sprites: --split-shadows needs a shadow line, and no file has one"),
    ("shadow typo", "typo:3:3: no material line above gives shades for this letter"),
  )
  with_tool(() => {
    expect run_command("shades {inputs} --out out --split-shadows")
      == CommandResult { exit_code: 1, stderr: "{message}\n" }
    expect saved_files().all(file => file is none)
  })
}
