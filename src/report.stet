// What a run tells the writer. Its order doesn't depend on which session got where first.
import printf
import ./album { Outcome }
import ./findings { BrokenStep, Findings }
import ./fixes { Fix }
import ./manual { Action, Picture }

pub data Report { text: Text, has_unsaved: Bool, has_broken: Bool, has_spoiled: Bool }

// `outcomes` has one for each picture.
pub fn Report.new(
  manual_path: Str,
  pictures: [Picture],
  outcomes: [Outcome],
  findings: Findings,
) -> Report {
  var lines = List<Text>()
  for index, picture in pictures { lines.push(picture_line(picture.name, outcomes[index])) }
  lines.append(findings.broken.map(step => broken_line(step, pictures)).sorted())
  lines.append(fixes.list(pictures, findings.broken).map(fix => fix_line(manual_path, fix)))
  lines.append(
    findings.failed_undos
      .map(undo => "bad undo   {undo.action} -> {undo.by}: {undo.trouble}")
      .sorted()
  )
  spoiled = pictures.filter_map(picture => {
    findings.spoiled_by(picture).map(undone => spoiled_line(picture.name, undone))
  })

  lines.extend(spoiled)
  lines.push(summary(outcomes, findings.broken.size, spoiled.size))
  Report {
    text: lines.map(line => "{printf.replace_control_chars(line)}\n").join(""),
    has_unsaved: outcomes.any(outcome => outcome is :unsaved(_)),
    has_broken: not findings.broken.is_empty(),
    has_spoiled: not spoiled.is_empty(),
  }
}

fn picture_line(name: Str, outcome: Outcome) -> Text {
  match outcome {
    :new => "new        {name}"
    :unchanged => "unchanged  {name}"
    :kept => "kept       {name}"
    :missing => "missing    {name}"
    :unsaved(reason) => "unsaved    {name}: {reason}"
  }
}

fn broken_line(step: BrokenStep, pictures: [Picture]) -> Text {
  path = step.path.map(action => "{action}").join(" > ")
  place = if step.path.is_empty() { "a fresh account" } else { path }
  beneath = pictures.count(picture => step.blocks(picture))
  "broken     {place}: {step.trouble} ({beneath.with_noun("picture", "pictures")} beneath it)"
}

fn fix_line(manual_path: Str, fix: Fix) -> Text {
  count = fix.picture_count.with_noun("picture", "pictures")
  "fix        {manual_path}:{fix.line.number} in {fix.line.routine} ({count})"
}

fn spoiled_line(name: Str, undone: Set<Action>) -> Text {
  actions = undone.map(action => "{action}").sorted().join(", ")
  "spoiled    {name}: after undoing {actions}"
}

fn summary(outcomes: [Outcome], broken_steps: Int, spoiled: Int) -> Text {
  var parts: List<Text> = [
    "{outcomes.count(outcome => outcome is :new).with_commas()} new",
    "{outcomes.count(outcome => outcome is :unchanged).with_commas()} unchanged",
  ]
  unusual = [
    (outcomes.count(outcome => outcome is :kept), "kept"),
    (outcomes.count(outcome => outcome is :missing), "missing"),
    (outcomes.count(outcome => outcome is :unsaved(_)), "unsaved"),
  ]
  for (count, word) in unusual {
    if count > 0 { parts.push("{count.with_commas()} {word}") }
  }

  parts.push(broken_steps.with_noun("broken step", "broken steps"))
  if spoiled > 0 { parts.push("{spoiled.with_commas()} spoiled") }
  parts.join(", ")
}
