// Saves the sheets and their index in the --out folder. This is a part of main, since package.stet
// lets no other module use files.
part of main

data SheetFiles { svg: Text, ppm: List<u8> }
data Outputs { views: SheetFiles, shadows: SheetFiles?, index: Text }

// The old index goes first and the new one comes last. So wherever this is cut short, an index
// that's there describes the sheets beside it.
fn save(folder: Path, outputs: Outputs, inputs: [cli.File]) {
  claim never uses files except [files.read, io.make_folders, io.lock, io.remove, io.save]
  claim before io.remove(_, _) { io.lock returned _ }
  claim before io.remove(path, is_durable) {
    is_durable
      and io.remove never failed
      and may_remove(io.remove.calls.size, path, folder, outputs)
  }

  claim before io.save(_, _, _) {
    any io.remove(path, is_durable) returned _ { path == index_in(folder) and is_durable }
  }

  claim before io.save(path, data, is_durable) {
    is_durable
      and io.save never failed
      and may_save(io.save.calls.size, path, data, folder, outputs)
  }

  claim io.save.calls.size <= file_count(outputs)
  claim if succeeds {
    io.save.calls.size == file_count(outputs) and io.save never failed
  }

  views = outputs.views.saved_as(svg_in(folder), ppm_in(folder))
  shadows = outputs.shadows?.saved_as(shadow_svg_in(folder), shadow_ppm_in(folder)) else []
  index = NewFile { path: index_in(folder), contents: outputs.index }

  // If several files are in the way, this order decides which one the message names.
  for file in views + [index] + shadows { check_may_replace(file.path, inputs) }

  io.make_folders(folder)
  _lock = io.lock("{folder}/")
  io.remove(index.path)
  if shadows.is_empty() { remove_old_shadows(folder, inputs) }
  for file in views + shadows + [index] { io.save(file.path, file.contents) }
}

data NewFile { path: Path, contents: [u8] }

fn SheetFiles.saved_as(self, svg: Path, ppm: Path) -> List<NewFile> {
  [NewFile { path: svg, contents: @svg }, NewFile { path: ppm, contents: @ppm }]
}

fn check_may_replace(path: Path, inputs: [cli.File]) {
  // A sheet that's saved through a link could land beside some other index.
  if file_details.metadata(path, follow: false)?.kind == :link {
    fail failed_output("{path} is a link. Give --out the folder that has the real file")
  }

  for input in inputs {
    if io.is_same_file(input.path(), path) {
      fail bad_command("{input.text()} is an input, and would be overwritten")
    }
  }
}

// No save makes a link or a folder, and no sheet can be read as models, so those are left alone.
fn remove_old_shadows(folder: Path, inputs: [cli.File]) {
  for path in [shadow_svg_in(folder), shadow_ppm_in(folder)] {
    is_file = file_details.metadata(path, follow: false)?.kind == :file
    if is_file and not inputs.any(input => io.is_same_file(input.path(), path)) { io.remove(path) }
  }
}

fn svg_in(folder: Path) -> Path { "{folder}/sheet.svg" }
fn ppm_in(folder: Path) -> Path { "{folder}/sheet.ppm" }
fn shadow_svg_in(folder: Path) -> Path { "{folder}/sheet-shadows.svg" }
fn shadow_ppm_in(folder: Path) -> Path { "{folder}/sheet-shadows.ppm" }
fn index_in(folder: Path) -> Path { "{folder}/sheet.json" }

// A Path that ends in `/.` can't be given the slash that locks a folder, so those dots are cut off.
//
// Text that's cut from the name would count as data, which can't have a slash in a Path. Only a
// Setting may name any folder, so this splits the Setting and joins the names that stay.
fn folder_path(out: cli.File) -> Path {
  if not out.text().ends_with("/.") { return out.path() }
  names = out.setting().split_settings("/")
  last = names.find_last_where(name => name != "." and name != "") else 0
  var folder = names[0]
  for name in names[1..last + 1] { folder = "{folder}/{name}" }
  if folder.is_empty() { folder = "{folder}/" }  // The root keeps its slash.
  "{folder}"
}
