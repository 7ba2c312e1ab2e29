// What the sessions have found out between them.
import ./manual { Action, Picture }
import ./session { Trouble }

// The path ends with the action that failed. It's empty if no fresh account could be had.
pub data BrokenStep { path: List<Action>, trouble: Trouble }

pub fn BrokenStep.blocks(self, picture: Picture) -> Bool { picture.recipe.starts_with(@path) }

pub data FailedUndo { action: Action, by: Action, trouble: Trouble }

// An image that doesn't count, since its session had undone these actions since its reset.
pub data Suspect { image: Text, undone: Set<Action> }

pub type Findings {
  images: Map<Text, Text> = Map(),       // those that count, by the picture's name
  suspects: Map<Text, Suspect> = Map(),  // of the pictures that are taken twice
  pub readonly broken: List<BrokenStep> = [],
  pub readonly failed_undos: List<FailedUndo> = [],
}
  // No broken step is listed twice.
  claim every step in @broken { @broken.count(other => other.path == step.path) == 1 }
  // Nor is any action's undo.
  claim every undo in @failed_undos {
    @failed_undos.count(other => other.action == undo.action) == 1
  }

pub fn Findings.new() -> Findings { Findings {} }

pub fn Findings.snapshot(self) -> Findings { self }

pub fn Findings.add_image(edit self, name: Str, take image: Text) {
  claim @images.get(name) == old image
  claim every other: Text {
    other == name or @images.get(other) == (old @images).get(other)
  }

  claim @broken == old @broken and @failed_undos == old @failed_undos
  claim identical(@suspects, old @suspects)

  @images[name] = image
}

pub fn Findings.add_suspect(edit self, name: Str, take suspect: Suspect) {
  claim @suspects.get(name) is some(filed) and identical(filed, old suspect)
  claim every other: Text {
    other == name or identical(@suspects.get(other), (old @suspects).get(other))
  }

  // It never becomes an image that counts.
  claim identical(self, Findings { ..old self, suspects: @suspects })

  @suspects[name] = suspect
}

pub fn Findings.has_suspect(self, picture: Picture) -> Bool { @suspects.has(picture.name) }

pub fn Findings.add_broken(edit self, take step: BrokenStep) {
  claim @broken.any(known => known.path == (old step).path)
  claim @broken.starts_with(old @broken)

  if not @broken.any(known => known.path == step.path) { @broken.push(step) }
}

pub fn Findings.add_failed_undo(edit self, take undo: FailedUndo) {
  claim @failed_undos.any(known => known.action == (old undo).action)
  claim @failed_undos.starts_with(old @failed_undos)

  if not @has_failed_undo(undo.action) { @failed_undos.push(undo) }
}

pub fn Findings.has_failed_undo(self, action: Action) -> Bool {
  @failed_undos.any(undo => undo.action == action)
}

pub fn Findings.is_blocked(self, picture: Picture) -> Bool {
  @broken.any(step => step.blocks(picture))
}

// Once the sessions have finished, returns a picture's image, or none if it's beneath a broken
// step. That goes even for one that was taken before the step broke.
pub fn Findings.image_of(self, picture: Picture) -> Text? {
  claim (result is none) == @broken.any(step => picture.recipe.starts_with(step.path))
  claim if result is some(image) { @images.get(picture.name) == image }

  if @is_blocked(picture) { return none }
  some(@images.get(picture.name) else panic("a session skips only what a broken step blocks"))
}

// Once the sessions have finished, returns what had been undone before a spoiled picture was first
// taken, or none if the picture isn't spoiled.
pub fn Findings.spoiled_by(self, picture: Picture) -> Set<Action>? {
  claim (result is not none)
    == (@suspects.get(picture.name) is some(suspect)
      and @images.get(picture.name) is some(image)
      and suspect.image != image
      and not @broken.any(step => picture.recipe.starts_with(step.path)))

  claim if result is some(undone) {
    @suspects.get(picture.name) is some(suspect) and identical(undone, suspect.undone)
  }

  first = try @suspects.get(picture.name)
  second = try @image_of(picture)
  if first.image == second { none } else { first.undone }
}
