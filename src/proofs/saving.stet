// What a save may do at each step. This spells out the order apart from the code's lists of files.
part of main

// Only the index and old shadow sheets are removed, and the index goes first.
spec fn may_remove(removed_so_far: Int, path: Path, folder: Path, outputs: Outputs) -> Bool {
  if removed_so_far == 0 {
    path == index_in(folder)
  } else {
    outputs.shadows is none and (path == shadow_svg_in(folder) or path == shadow_ppm_in(folder))
  }
}

// Each file gets its own bytes, and the index comes last.
spec fn may_save(
  saved_so_far: Int,
  path: Path,
  data: [u8],
  folder: Path,
  outputs: Outputs,
) -> Bool {
  match (saved_so_far, outputs.shadows) {
    (0, _) => path == svg_in(folder) and data == outputs.views.svg.bytes
    (1, _) => path == ppm_in(folder) and data == outputs.views.ppm
    (2, some(shadows)) => path == shadow_svg_in(folder) and data == shadows.svg.bytes
    (3, some(shadows)) => path == shadow_ppm_in(folder) and data == shadows.ppm
    else => path == index_in(folder) and data == outputs.index.bytes
  }
}

spec fn file_count(outputs: Outputs) -> Int {
  if outputs.shadows is none { 3 } else { 5 }
}
