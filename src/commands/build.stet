// `build` makes the new file from a patch and the old file.
part of main

fn build(patch_path: Path, old_path: Path, out: Path) {
  // Nothing is read until the inputs have been found not to be one pipe.
  claim before io.read(_) { can_read_both(patch_path, old_path) }

  // What's saved is what that patch gives for that old file, and it never replaces either of them.
  claim before save_pieces(path, pieces) {
    path == out
      and is_apart(patch_path, out)
      and is_apart(old_path, out)
      and last Script.build(shown, old_file) returned _
      and is_script_of(patch_path, shown)
      and is_read_from(old_path, copy old_file)
      and pieces == shown.patch.build(old_file)
  }

  // Nothing is saved from an old file with another size or SHA-256 than the patch records.
  claim before save_pieces(_, _) {
    last Script.build(shown, old_file) returned _
      and not patch.is_tied_to_another(shown.patch, old_file)
  }

  claim after Script.build returned _ { save_pieces called }
  claim if succeeds { save_pieces returned _ }
  claim never uses files except [io.stat, io.is_same_file, io.read, save_pieces]

  refuse_same_pipe(patch_path, old_path)
  refuse_to_overwrite(out, patch_path, old_path)
  shown = Script.of(patch_file.decode(io.read(patch_path)))
  old_file = io.read(old_path)
  pieces = shown.build(old_file)
  save_pieces(out, pieces)
  say(summary(pieces))
}

fn save_pieces(out: Path, pieces: [[u8]]) {
  claim before io.save_or_print(path, _) { path == some(out) }
  claim before add_pieces(added, _) { added == pieces }
  claim if succeeds { add_pieces.calls.size == 1 and add_pieces never failed }
  claim if succeeds { io.save_or_print returned _ }
  claim io.save_or_print.calls.size <= 1
  claim never uses files except [io.save_or_print]

  io.save_or_print(out, add => add_pieces(pieces, add))
}

fn add_pieces(pieces: [[u8]], add: fn([u8]) fails io.Error) {
  // Each piece is added once, and in order.
  claim before add_piece(piece, _) { pieces.get(add_piece.calls.size) == some(piece) } except [add]
  claim if succeeds {
    add_piece.calls.size == pieces.size and add_piece never failed
  } except [add]

  for piece in pieces { add_piece(piece, add) }
}

// A claim can name this function's calls, but not those of `add` itself.
fn add_piece(piece: [u8], add: fn([u8]) fails io.Error) { add(piece) }
