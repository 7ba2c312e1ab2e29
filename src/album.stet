// The folder of pictures, with a file NAME.svg for each.
import io
import ./findings { Findings }
import ./manual { Picture }

pub type Outcome =
  | new
  | unchanged
  | kept     // beneath a broken step, so its old picture stays
  | missing  // beneath a broken step, with no old picture
  | unsaved(reason: Text)

pub fn update(folder: Path, picture: Picture, findings: Findings) -> Outcome {
  file: Path = "{folder}/{picture.name}.svg"
  update_file(file, findings.image_of(picture)) catch e { :unsaved(e.unquoted()) }
}

fn update_file(file: Path, taken: Text?) -> Outcome {
  image = taken else return if io.exists(file) { :kept } else { :missing }
  if has_contents(file, image) {
    // An earlier run may have stopped after it renamed this file into place, but before that
    // synced.
    io.sync_parent(file)
    return :unchanged
  }

  io.save(file, image)
  :new
}

fn has_contents(file: Path, image: Str) -> Bool {
  saved = io.read(file) catch io.Error { reason: :missing, .. } { return false }
  saved == image.bytes
}
