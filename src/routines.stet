// A manual's routines, and what a picture's use of one comes to when it's written out.
import graph
import ./manual { Action, Call, Draft, Mistake, Problem }

// A `do` names its routine by position.
type Step = act(Action) | call(routine: Size)

type Routine { steps: List<Step> }

// Each routine comes after those that it uses.
pub type Routines { in_order: List<Routine> = [], positions: Map<Text, Size> = Map() }

pub fn Routines.new(drafts: Map<Text, Draft>) -> Routines {
  var routines = Routines {}
  for name in dependency_order(drafts) {
    steps = drafts[name].lines.map(line => match line.step {
      :act(action) => Step.act(action)
      :call(call) => :call(routines.find(call, line.number))
    })

    routines.positions[name] = routines.in_order.size
    routines.in_order.push(Routine { steps })
  }

  routines
}

// Returns the routines' names, each after those that it uses, unless one uses itself.
fn dependency_order(drafts: Map<Text, Draft>) -> List<Text> {
  var calls = Map<(Text, Text), Int>()  // a line where the first routine uses the second
  for name, draft in drafts {
    for line in draft.lines {
      if line.step is :call(call) and drafts.has(call.name) {
        calls[(name, call.name)] = line.number
      }
    }
  }

  match graph.dependency_order(drafts.keys(), calls.keys()) {
    :sorted(names) => names
    :cycle(names) => {
      line_number = calls[(names[names.size - 1], names[0])]
      fail Mistake { line_number, problem: :circular_routine }
    }
  }
}

fn Routines.find(self, call: Call, line_number: Int) -> Size {
  @positions.get(call.name) else fail Mistake { line_number, problem: :unknown_routine }
}

// Returns the actions that a picture's `do` stands for.
pub fn Routines.write_out(self, call: Call, line_number: Int) -> List<Action> {
  // Routines may nest deeper than the stack would allow, so this doesn't recurse.
  var written = List<Action>(), pending: List<Step> = [:call(@find(call, line_number))]
  while pending.pop() is some(step) {
    match take step {
      :act(action) => written.push(action)
      :call(routine) => pending.append(@in_order[routine].steps.reversed())
    }
  }

  written
}
