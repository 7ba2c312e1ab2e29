// Fills in a text of a routine whose parameters are `a` and `b-2`.
fn filled(text: Str, a: Str) -> Text? {
  parameters: Map<Text, Size> = Map.of_pairs([("a", 0), ("b-2", 1)])
  template = Template.parse(text, parameters) catch _ { return none }
  values = [a, "B"].map(value => Value { text: value, typed_on: none })
  template.fill_in(values, RoutineLine { number: 1, routine: "r" }).text
}

test filled {
  "", "A"                     => ""
  `{a}`, "A"                  => "A"
  `é{b-2}{a} {a}é`, "A"       => "éBA Aé"
  `{a}`, `{b-2}`              => `{b-2}`
  `{{a}}`, "b-2"              => `{b-2}`
  `a}{x {a}{`, "A"            => `a}{x A{`
  `{} {A} { a} {a b} {a`, "A" => `{} {A} { a} {a b} {a`
  `{b}`, "A"                  => none
  `{{1}}`, "A"                => none
}
