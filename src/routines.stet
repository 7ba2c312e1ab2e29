// A manual's routines, and what a picture's use of one comes to when it's written out.
part meaning

import graph
import ./manual { Action, Call, Draft, DraftLine, Mistake, Problem, RoutineLine, Use }
import ./template { MeantValue, Template, Value }

const max_lines = 100_000
const max_value_bytes = 1000

type Pattern = click(label: Template) | fill(field: Template, text: Template) | back

// An Instruction whose names have been looked up, so its parameters and routine go by position.
type ResolvedInstruction =
  | act(Pattern)
  | undo(action: Pattern, by: Pattern)
  | call(routine: Size, values: List<Template>)

type ResolvedLine { number: Int, instruction: ResolvedInstruction }

type Routine {
  name: Text,
  parameter_count: Size,
  lines: List<ResolvedLine>,
  total_lines: Int,  // in one use, with those of the routines it uses, or `max_lines + 1` if more
}

pub type Written =
  | act(Action, typed_on: RoutineLine?)
  | undo(action: Action, by: Action, line_number: Int)

// A routine's line with its values filled in.
type Filled = written(Written) | call(routine: Size, values: List<Value>)

pub type Routines { in_order: List<Routine> = [], positions: Map<Text, Size> = Map() }
  // Each routine comes after those that it uses, so none uses itself.
  claim every position, routine in @in_order {
    every line in routine.lines {
      if line.instruction is :call(used, _) { used < position }
    }
  }

pub fn Routines.new(drafts: Map<Text, Draft>) -> Routines {
  var routines = Routines {}
  for name in dependency_order(drafts) {
    draft = drafts[name]
    lines = draft.lines.map(line => routines.resolve(line, draft.parameters))
    total_lines = min(lines.sum(line => routines.total_lines(line)), max_lines + 1)
    routines.positions[name] = routines.in_order.size
    routines.in_order.push(Routine {
      name,
      parameter_count: draft.parameters.size,
      lines,
      total_lines,
    })
  }

  routines
}

// Returns the routines' names, each after those that it uses, unless one uses itself.
fn dependency_order(drafts: Map<Text, Draft>) -> List<Text> {
  var calls = Map<(Text, Text), Int>()  // a line where the first routine uses the second
  for name, draft in drafts {
    for line in draft.lines {
      if line.instruction is :call(call) and drafts.has(call.name) {
        calls[(name, call.name)] = line.number
      }
    }
  }

  match graph.dependency_order(drafts.keys(), calls.keys()) {
    :sorted(names) => names
    :cycle(names) => {
      line_number = calls[(names[names.size - 1], names[0])]
      fail Mistake { line_number, problem: :circular_routine }
    }
  }
}

fn Routines.resolve(self, line: DraftLine, parameters: Map<Text, Size>) -> ResolvedLine {
  instruction: ResolvedInstruction = match line.instruction {
    :act(action) => :act(Pattern.parse(action, parameters))
    :undo(action, by) => :undo(Pattern.parse(action, parameters), Pattern.parse(by, parameters))
    :call(call) =>
      :call(@find(call, line.number), call.values.map(value => Template.parse(value, parameters)))
  } catch Problem(problem) {
    fail Mistake { line_number: line.number, problem }
  }

  ResolvedLine { number: line.number, instruction }
}

fn Routines.find(self, call: Call, line_number: Int) -> Size {
  position = @positions.get(call.name) else fail Mistake { line_number, problem: :unknown_routine }
  if call.values.size != @in_order[position].parameter_count {
    fail Mistake { line_number, problem: :wrong_value_count }
  }

  position
}

fn Routines.total_lines(self, line: ResolvedLine) -> Int {
  if line.instruction is :call(routine, _) { 1 + @in_order[routine].total_lines } else { 1 }
}

// Refuses a manual that's too large to write out. This builds no text, since a few lines that are
// within the limits can come to gigabytes before a later one passes them.
pub fn Routines.check_limits(self, uses: [Use]) {
  var total_lines = 0
  for use in uses {
    total_lines += @in_order[@find(use.call, use.line_number)].total_lines
    if total_lines > max_lines {
      fail Mistake { line_number: use.line_number, problem: :too_many_lines }
    }
  }

  @check_value_sizes(uses)
}

// A `do` with just the sizes of its values.
data SizedCall { line_number: Int, routine: Size, sizes: List<Int> }

fn Routines.check_value_sizes(self, uses: [Use]) {
  var latest = Map<Size, List<Int>>()  // for each routine, the sizes that it was last checked with
  var pending = uses.reversed().map(use => SizedCall {
    line_number: use.line_number,
    routine: @find(use.call, use.line_number),
    sizes: use.call.values.map(value => value.size),
  })

  while pending.pop() is some(call) {
    if call.sizes.any(size => size > max_value_bytes) {
      fail Mistake { line_number: call.line_number, problem: :long_value }
    }

    if latest.put(call.routine, call.sizes) == call.sizes { continue }
    for line in reverse @in_order[call.routine].lines {
      :call(routine, values) = line.instruction else continue
      sizes = values.map(value => value.size(call.sizes))
      pending.push(SizedCall { line_number: line.number, routine, sizes })
    }
  }
}

// An action is taken apart before any value goes into it, so a value's `=` or `->` means nothing.
fn Pattern.parse(action: Action, parameters: Map<Text, Size>) -> Pattern {
  match action {
    :click(label) => :click(Template.parse(label, parameters))
    :fill(field, text) => :fill(Template.parse(field, parameters), Template.parse(text, parameters))
    :back => :back
  }
}

// Also returns where the action was typed, which is where its label or field was.
fn Pattern.fill_in(self, values: [Value], line: RoutineLine) -> (Action, RoutineLine?) {
  spec meant = values.map(value => value.meant())
  claim meant_action(result.0) == @meaning(meant, line) and result.1 == @typed_on(meant, line)

  match self {
    :click(template) => {
      label = template.fill_in(values, line)
      (:click(label.text), label.typed_on)
    }
    :fill(template, text) => {
      field = template.fill_in(values, line)
      (:fill(field.text, text.fill_in(values, line).text), field.typed_on)
    }
    :back => (:back, line)
  }
}

fn ResolvedInstruction.fill_in(self, values: [Value], line: RoutineLine) -> Filled {
  match self {
    :act(pattern) => {
      (action, typed_on) = pattern.fill_in(values, line)
      :written(:act(action, typed_on))
    }
    :undo(action, by) =>
      :written(:undo(action.fill_in(values, line).0, by.fill_in(values, line).0, line.number))
    :call(routine, templates) => :call(routine, templates.map(value => value.fill_in(values, line)))
  }
}

fn Routines.fill_in(self, position: Size, values: [Value]) -> List<Filled> {
  spec meant = values.map(value => value.meant())
  claim result.flat_map(line => @meant(line)) == @meaning(position, meant)

  routine = @in_order[position]
  var filled = List<Filled>()
  for index, line in routine.lines {
    invariant filled.flat_map(done => @meant(done))
      == routine.lines[..index].flat_map(done => @line_meaning(position, done, meant))

    next =
      line.instruction.fill_in(values, RoutineLine { number: line.number, routine: routine.name })
    prove @meant(next) == @line_meaning(position, line, meant)
    filled.push(next)
  }

  filled
}

// Returns the actions and undos that a picture's `do` stands for.
pub fn Routines.write_out(self, use: Use) -> List<Written> {
  spec meant = use.call.values.map(text => MeantValue { text: text.bytes, typed_on: none })
  claim if succeeds {
    @positions.get(use.call.name) is some(position)
      and result.map(line => line.meant()) == @meaning(position, meant)
  }

  given = use.call.values.map(text => Value { text, typed_on: none })
  prove given.map(value => value.meant()) == meant
  first = @find(use.call, use.line_number)

  // Routines may nest deeper than the stack would allow, so this doesn't recurse.
  var written = List<Written>(), pending: List<Filled> = [:call(first, given)]
  while pending.pop() is some(next) {
    invariant written.map(line => line.meant()) + pending.reversed().flat_map(line => @meant(line))
      == @meaning(first, meant)

    proof stacked(pending, [next], line => @meant(line))
    prove identical([next].reversed(), [next])
    prove written.map(line => line.meant())
        + @meant(next)
        + pending.reversed().flat_map(line => @meant(line))
      == @meaning(first, meant)
    match take next {
      :written(line) => written.push(line)
      :call(routine, values) => {
        lines = @fill_in(routine, values)
        proof stacked(pending, lines, line => @meant(line))
        pending.append(lines.reversed())
      }
    }
  }

  written
}
