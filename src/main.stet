// sprites FILE... --out FOLDER [--scale N] [--split-shadows]
// sprites FILE... --show NAME
import cli
import file_details
import io
import ./atlas
import ./camera { Scale }
import ./catalog { Catalog, Mistake }
import ./formats
import ./listing
import ./picture { Color, Picture }

// A mistake in the models leaves the last sheet alone.
claim before save(_, _, _) { read_catalog returned _ }
claim never uses files except [files.read, save]

// Draws block models from eight directions, and packs the views into one sprite sheet.
data Options {
  files: Files,         // the materials and models, read in order
  out: cli.File?,       // the folder for sheet.svg, sheet.ppm and their index, sheet.json
  show: Text?,          // print this model or part as layers, and save nothing
  scale: Scale = 4,     // how many pixels wide a cube is
  split_shadows: Bool,  // save the ground shadows apart, as sheet-shadows.svg and .ppm
}
  where (out is none) != (show is none), "give either --out or --show",
    not split_shadows or show is none, "--split-shadows can't be given with --show"

type Files = List<cli.File> where it.size > 0

Options is cli.Cli {
  files as "FILE", out as "-o --out FOLDER", show as "--show NAME", scale as "-s --scale"
}

data Stop { exit_code: u8, message: Text }

fn bad_models(message: Str) -> Stop { Stop { exit_code: 1, message } }
fn bad_command(message: Str) -> Stop { Stop { exit_code: 2, message: "sprites: {message}" } }
fn not_saved(message: Str) -> Stop { Stop { exit_code: 3, message: "sprites: {message}" } }

// It starts with FILE:LINE, which editors can jump to.
fn describe(file: cli.File, mistake: Mistake) -> Text {
  column = if mistake.column is some(number) { ":{number}" } else { "" }
  "{file.text()}:{mistake.line}{column}: {mistake.problem.message}"
}

fn read_catalog(files: [cli.File]) -> Catalog {
  claim if succeeds { Catalog.read never failed and io.read_text never failed }
  claim if succeeds { Catalog.read.calls.size == files.size }

  var catalog = Catalog {}
  for file in files {
    text = io.read_text(file.path()) catch e { fail bad_command("{e}") }
    catalog.read(text) catch mistake { fail bad_models(describe(file, mistake)) }
  }

  catalog
}

data SheetFiles { svg: Text, ppm: List<u8> }
data Outputs { views: SheetFiles, shadows: SheetFiles?, index: Text }

fn files_of(sheet: Picture, key: Color) -> SheetFiles {
  SheetFiles { svg: formats.svg(sheet), ppm: formats.ppm(sheet, key) }
}

fn make_outputs(catalog: Catalog, scale: Scale, split_shadows: Bool) -> Outputs {
  if catalog.models.is_empty() { fail bad_models("sprites: there are no models to draw") }
  if split_shadows and catalog.palette.ground_shadow is none {
    fail bad_models("sprites: --split-shadows needs a shadow line, and no file has one")
  }

  key = formats.key_color(catalog.palette) else fail bad_models(
    "sprites: every color is a shade, so none is left for a PPM's clear pixels"
  )
  views = atlas.build(catalog, scale, if split_shadows { :models_only } else { :whole_views })
  shadows = if split_shadows { atlas.build(catalog, scale, :shadows_only) } else { none }
  Outputs {
    views: files_of(views.sheet, key),
    shadows: shadows.map(built => files_of(built.sheet, key)),
    index: formats.index(views, shadows, scale, key),
  }
}

// A Path that ends in `/.` can't be given the slash that locks a folder, so those dots are cut off.
fn folder_path(out: cli.File) -> Path {
  if not out.text().ends_with("/.") { return out.path() }
  names = out.setting().split_settings("/")
  last = names.find_last_where(name => name != "." and name != "") else 0
  var folder = names[0]
  for name in names[1..last + 1] { folder = "{folder}/{name}" }
  if folder.is_empty() { folder = "{folder}/" }  // The root keeps its slash.
  "{folder}"
}

fn svg_in(folder: Path) -> Path { "{folder}/sheet.svg" }
fn ppm_in(folder: Path) -> Path { "{folder}/sheet.ppm" }
fn shadow_svg_in(folder: Path) -> Path { "{folder}/sheet-shadows.svg" }
fn shadow_ppm_in(folder: Path) -> Path { "{folder}/sheet-shadows.ppm" }
fn index_in(folder: Path) -> Path { "{folder}/sheet.json" }

// The old index goes first and the new one comes last. So wherever this is cut short, an index
// that's there describes the sheets beside it.
fn save(folder: Path, outputs: Outputs, inputs: [cli.File]) {
  claim never uses files except [files.read, io.make_folders, io.lock, io.remove, io.save]
  claim before io.remove(_, _) { io.lock returned _ }

  // Only the index and old shadow sheets are removed, and the index goes first.
  claim before io.remove(path, is_durable) {
    is_durable
      and io.remove never failed
      and if io.remove.calls.size == 0 {
        path == index_in(folder)
      } else {
        outputs.shadows is none and (path == shadow_svg_in(folder) or path == shadow_ppm_in(folder))
      }
  }

  claim before io.save(_, _, _) {
    any io.remove(path, is_durable) returned _ { path == index_in(folder) and is_durable }
  }

  spec file_count = if outputs.shadows is none { 3 } else { 5 }
  claim io.save.calls.size <= file_count
  claim before io.save(path, data, is_durable) {
    io.save never failed and is_durable and match (io.save.calls.size, outputs.shadows) {
      (0, _) => path == svg_in(folder) and data == outputs.views.svg.bytes
      (1, _) => path == ppm_in(folder) and data == outputs.views.ppm
      (2, some(shadows)) => path == shadow_svg_in(folder) and data == shadows.svg.bytes
      (3, some(shadows)) => path == shadow_ppm_in(folder) and data == shadows.ppm
      else => path == index_in(folder) and data == outputs.index.bytes
    }
  }

  claim if succeeds { io.save.calls.size == file_count and io.save never failed }

  var paths: List<Path> = [svg_in(folder), ppm_in(folder), index_in(folder)]
  if outputs.shadows is not none { paths += [shadow_svg_in(folder), shadow_ppm_in(folder)] }
  for output in paths {
    // A sheet that's saved through a link could land beside some other index.
    if file_details.metadata(output, follow: false)?.kind == :link {
      fail not_saved("{output} is a link. Give --out the folder that has the real file")
    }

    for input in inputs {
      if io.is_same_file(input.path(), output) {
        fail bad_command("{input.text()} is an input, and would be overwritten")
      }
    }
  }

  io.make_folders(folder)
  _lock = io.lock("{folder}/")
  io.remove(index_in(folder))
  if outputs.shadows is none {
    remove_old_sheet(shadow_svg_in(folder), inputs)
    remove_old_sheet(shadow_ppm_in(folder), inputs)
  }

  io.save(svg_in(folder), outputs.views.svg)
  io.save(ppm_in(folder), outputs.views.ppm)
  if outputs.shadows is some(shadows) {
    io.save(shadow_svg_in(folder), shadows.svg)
    io.save(shadow_ppm_in(folder), shadows.ppm)
  }

  io.save(index_in(folder), outputs.index)
}

// No save makes a link or a folder, and no sheet can be read as models, so those are left alone.
fn remove_old_sheet(path: Path, inputs: [cli.File]) {
  is_file = file_details.metadata(path, follow: false)?.kind == :file
  if is_file and not inputs.any(input => io.is_same_file(input.path(), path)) { io.remove(path) }
}

fn show(catalog: Catalog, name: Str) {
  piece = catalog.find(name) else fail bad_command("there's no model or part named {name}")
  for frame, pose in piece.poses {
    title = if piece.has_frames { "{name}.{frame}" } else { "{name}" }
    io.write_stdout(listing.typed(title, pose.grid)) catch e { fail not_saved("{e}") }
  }
}

fn run(options: Options) {
  claim if options.show is not none { save never called }

  catalog = read_catalog(options.files)
  if options.show is some(name) { show(catalog, name) }
  if options.out is some(folder) {
    outputs = make_outputs(catalog, options.scale, options.split_shadows)
    save(folder_path(folder), outputs, options.files) catch io.Error(e) { fail not_saved("{e}") }
  }
}

fn main() -> u8 {
  options = cli.read<Options>("sprites") catch e { return cli.report(e) }
  run(options) catch stop {
    io.print_error(stop.message)
    return stop.exit_code
  }

  0
}
