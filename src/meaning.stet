// What routines mean, as a plain recursion that the claims hold the code to. None of it is built.
part of routines

spec type MeantAction = click(label: [u8]) | fill(field: [u8], text: [u8]) | back

spec type MeantLine =
  | act(MeantAction, typed_on: RoutineLine?)
  | undo(action: MeantAction, by: MeantAction, line_number: Int)

// A `do` stands for its routine's lines.
spec fn Routines.meaning(self, position: Int, values: [MeantValue]) -> [MeantLine] {
  decreases (position, 1)

  if not 0 <= position < @in_order.size { return [] }
  @in_order[position].lines.flat_map(line => @line_meaning(position, line, values))
}

spec fn Routines.line_meaning(
  self,
  position: Int,
  line: ResolvedLine,
  values: [MeantValue],
) -> [MeantLine] {
  decreases (position, 0)

  if not 0 <= position < @in_order.size { return [] }
  here = RoutineLine { number: line.number, routine: @in_order[position].name }
  match line.instruction {
    :act(pattern) => [:act(pattern.meaning(values, here), pattern.typed_on(values, here))]
    :undo(action, by) => [
      :undo(action.meaning(values, here), by.meaning(values, here), line.number),
    ]
    // The claim on Routines says that this test always passes.
    :call(used, templates) => if used < position {
      @meaning(used, templates.map(template => template.meaning(values, here)))
    } else {
      []
    }
  }
}

spec fn Pattern.meaning(self, values: [MeantValue], here: RoutineLine) -> MeantAction {
  match self {
    :click(label) => :click(label.meaning(values, here).text)
    :fill(field, text) => :fill(field.meaning(values, here).text, text.meaning(values, here).text)
    :back => :back
  }
}

// An action was typed where its label or field was.
spec fn Pattern.typed_on(self, values: [MeantValue], here: RoutineLine) -> RoutineLine? {
  match self {
    :click(template) | :fill(template, _) => template.meaning(values, here).typed_on
    :back => here
  }
}

// The rest put the code's values in the terms above.
spec fn meant_action(action: Action) -> MeantAction {
  match action {
    :click(label) => :click(label.bytes)
    :fill(field, text) => :fill(field.bytes, text.bytes)
    :back => :back
  }
}

spec fn Written.meant(self) -> MeantLine {
  match self {
    :act(action, typed_on) => :act(meant_action(action), typed_on)
    :undo(action, by, line_number) => :undo(meant_action(action), meant_action(by), line_number)
  }
}

spec fn Routines.meant(self, line: Filled) -> [MeantLine] {
  match line {
    :written(written) => [written.meant()]
    :call(used, values) => @meaning(used, values.map(value => value.meant()))
  }
}

// Items that are pushed onto a stack in reverse come off it in order, ahead of the rest.
proof fn stacked<T: Exact, U: Exact>(stack: [T], items: [T], f: fn(T) -> List<U>) {
  claim identical(
    (stack + items.reversed()).reversed().flat_map(f),
    items.flat_map(f) + stack.reversed().flat_map(f),
  )
}
