// sprites FILE... --out FOLDER [--scale N] [--split-shadows]
// sprites FILE... --show NAME
part saving, proofs/saving

import cli
import file_details
import io
import ./atlas
import ./camera { Scale }
import ./catalog { Catalog, Mistake }
import ./formats
import ./listing
import ./picture { Color, Picture }

// A mistake in the models leaves the last sheet alone.
claim before save(_, _, _) { read_catalog returned _ }
claim never uses files except [files.read, save]

// Draws block models from eight directions, and packs the views into one sprite sheet.
data Options {
  files: Files,         // the materials and models, read in order
  out: cli.File?,       // the folder for sheet.svg, sheet.ppm and their index, sheet.json
  show: Text?,          // print this model or part as layers, and save nothing
  scale: Scale = 4,     // how many pixels wide a cube is
  split_shadows: Bool,  // save the ground shadows apart, as sheet-shadows.svg and .ppm
}
  where (out is none) != (show is none), "give either --out or --show",
    not split_shadows or show is none, "--split-shadows can't be given with --show"

type Files = List<cli.File> where it.size > 0

Options is cli.Cli {
  files as "FILE", out as "-o --out FOLDER", show as "--show NAME", scale as "-s --scale"
}

data Stop { exit_code: u8, message: Text }

fn bad_models(message: Str) -> Stop { Stop { exit_code: 1, message } }
fn bad_command(message: Str) -> Stop { Stop { exit_code: 2, message: "sprites: {message}" } }
fn failed_output(message: Str) -> Stop { Stop { exit_code: 3, message: "sprites: {message}" } }

// It starts with FILE:LINE, which editors can jump to.
fn describe(file: cli.File, mistake: Mistake) -> Text {
  column = if mistake.column is some(number) { ":{number}" } else { "" }
  "{file.text()}:{mistake.line}{column}: {mistake.problem.message}"
}

fn read_catalog(files: [cli.File]) -> Catalog {
  claim if succeeds { Catalog.read never failed and io.read_text never failed }
  claim if succeeds { Catalog.read.calls.size == files.size }

  var catalog = Catalog {}
  for file in files {
    text = io.read_text(file.path()) catch e { fail bad_command("{e}") }
    catalog.read(text) catch mistake { fail bad_models(describe(file, mistake)) }
  }

  catalog
}

fn files_of(sheet: Picture, key: Color) -> SheetFiles {
  SheetFiles { svg: formats.svg(sheet), ppm: formats.ppm(sheet, key) }
}

fn make_outputs(catalog: Catalog, scale: Scale, split_shadows: Bool) -> Outputs {
  if catalog.models.is_empty() { fail bad_models("sprites: there are no models to draw") }
  if split_shadows and catalog.palette.ground_shadow is none {
    fail bad_models("sprites: --split-shadows needs a shadow line, and no file has one")
  }

  key = formats.key_color(catalog.palette) else fail bad_models(
    "sprites: every color is a shade, so none is left for a PPM's clear pixels"
  )
  views = atlas.build(catalog, scale, if split_shadows { :models_only } else { :whole_views })
  shadows = if split_shadows { atlas.build(catalog, scale, :shadows_only) } else { none }
  Outputs {
    views: files_of(views.sheet, key),
    shadows: shadows.map(built => files_of(built.sheet, key)),
    index: formats.index(views, shadows, scale, key),
  }
}

fn show(catalog: Catalog, name: Str) {
  piece = catalog.find(name) else fail bad_command("there's no model or part named {name}")
  for frame, pose in piece.poses {
    title = if piece.has_frames { "{name}.{frame}" } else { "{name}" }
    io.write_stdout(listing.typed(title, pose.grid)) catch e { fail failed_output("{e}") }
  }
}

fn run(options: Options) {
  claim if options.show is not none { save never called }

  catalog = read_catalog(options.files)
  if options.show is some(name) { show(catalog, name) }
  if options.out is some(folder) {
    outputs = make_outputs(catalog, options.scale, options.split_shadows)
    save(folder_path(folder), outputs, options.files) catch io.Error(e) {
      fail failed_output("{e}")
    }
  }
}

fn main() -> u8 {
  options = cli.read<Options>("sprites") catch e { return cli.report(e) }
  run(options) catch stop {
    io.print_error(stop.message)
    return stop.exit_code
  }

  0
}
