import ./app { Screen }

fn drawn(shown: Screen, value: Str = "Ada") -> Text {
  acme = App {
    name: "Acme",
    start: "home",
    values: Map.of_pairs([("Name", value)]),
    screens: Map.of_pairs([("home", shown)]),
  }

  screen(acme, Account.fresh(acme))
}

test "an image shows every part of its screen" {
  image = drawn(Screen {
    title: "Profile",
    text: [`Hello, {Name}`],
    fields: ["Name"],
    buttons: [Button { label: "Save" }, Button { label: "Home", opens: "home" }],
  })

  for part in ["Acme", "Profile", "Hello, Ada", "Name", "Ada", "Save", "Home"] {
    expect image.contains(">{part}</text>")
  }
}

test "text can't become markup" {
  image = drawn(Screen { title: "Profile", fields: ["Name"] }, value: "<b>&\u{1}")
  expect image.contains(">&lt;b&gt;&amp;\u{fffd}</text>")
}

test "an image grows to fit its content" {
  expect drawn(Screen { title: "Home" }).contains(`width="640" height="360"`)
  expect drawn(Screen { title: "Home", text: List.filled(20, "x".repeat(100)) })
    .contains(`width="1028" height="680"`)
}
