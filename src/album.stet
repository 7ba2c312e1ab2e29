// The folder of pictures, with a file NAME.svg for each.
import file_details
import io
import ./findings { Findings }
import ./manual { Picture }

pub type Outcome =
  | new
  | unchanged
  | kept     // beneath a broken step, so its old picture stays
  | missing  // beneath a broken step, with no old picture
  | unsaved(reason: Text)

// Fails for the first picture whose file is a symbolic link.
pub fn refuse_links(folder: Path, pictures: [Picture]) {
  claim never uses files except [file_details.metadata]
  claim if succeeds {
    every picture in pictures {
      was_no_link(file_of(folder, picture))
        or file_details.metadata(path: file_of(folder, picture)) failed io.Error {
          reason: :invalid | :denied,
          ..,
        }
    }
  }

  for picture in pictures {
    // A file that can't be reached, as when its name is too long, is reported as unsaved later.
    refuse_link(file_of(folder, picture)) catch io.Error { reason: :invalid | :denied, .. } {}
  }
}

fn refuse_link(file: Path) {
  found = file_details.metadata(file, follow: false)
  if found is some(entry) and entry.kind is :link { fail io.error(file, :link) }
}

pub fn update(folder: Path, picture: Picture, findings: Findings) -> Outcome {
  // A picture beneath a broken step is never written, and no picture is ever removed.
  claim before io.save(_, _, _) {
    every step in findings.broken { not picture.recipe.starts_with(step.path) }
  }

  claim never uses files except [file_details.metadata, io.exists, io.read, io.save, io.sync_parent]

  // Only this picture's file is written, and only with its image.
  claim before io.save(path, image, _) {
    path == file_of(folder, picture)
      and findings.image_of(picture) is some(taken)
      and image == taken.bytes
  }

  // A picture that retake has written survives a power cut once it's called new or unchanged.
  claim before io.save(_, _, durable) { durable }
  claim if result is :unchanged { io.sync_parent(path: file_of(folder, picture)) returned _ }

  // A link may lead to another picture's file, so what it shows could change when that's saved.
  claim if result is not :unsaved(_) { was_no_link(file_of(folder, picture)) }

  // The outcome says what happened.
  claim if result is :new { io.save returned _ }
  claim before io.save(path, image, _) {
    io.read(path: path) failed io.Error { reason: :missing, .. }
      or (last io.read(path: path) returned saved and saved != image)
  }

  claim if result is :unchanged {
    findings.image_of(picture) is some(taken) and any io.read(path, _) returned saved {
      path == file_of(folder, picture) and saved == taken.bytes
    }
  }

  claim if result is :kept | :missing { findings.is_blocked(picture) }
  claim if result is :kept { io.exists(path: file_of(folder, picture)) returned true }
  claim if result is :missing { io.exists(path: file_of(folder, picture)) returned false }
  claim if result is :unchanged | :kept | :missing { io.save never called }

  update_file(file_of(folder, picture), findings.image_of(picture)) catch e {
    :unsaved(e.unquoted())
  }
}

spec fn was_no_link(file: Path) -> Bool {
  any file_details.metadata(path, follow) returned found {
    path == file and not follow and not (found is some(entry) and entry.kind is :link)
  }
}

fn file_of(folder: Path, picture: Picture) -> Path { "{folder}/{picture.name}.svg" }

fn update_file(file: Path, taken: Text?) -> Outcome {
  // A link may have been made while the sessions were working.
  refuse_link(file)

  image = taken else return if io.exists(file) { :kept } else { :missing }
  if has_contents(file, image) {
    // An earlier run may have stopped between renaming this file into place and syncing it.
    io.sync_parent(file)
    return :unchanged
  }

  io.save(file, image)
  :new
}

fn has_contents(file: Path, image: Str) -> Bool {
  saved = io.read(file) catch io.Error { reason: :missing, .. } { return false }
  saved == image.bytes
}
