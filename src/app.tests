const source = `
  {
    "name": "Acme", "start": "home", "values": {"Name": "Guest"},
    "screens": {
      "home": {"title": "Home", "buttons": [{"label": "Profile", "opens": "profile"}]},
      "profile": {
        "title": "Profile", "fields": ["Name"], "buttons": [{"label": "Save", "sets": {"saved": "yes"}}]
      }
    }
  }
  `

test "clicks open screens and set values, and going back keeps the values" {
  app = parse(source)
  var account = Account.fresh(app)
  expect account.fill_in(`{Name}, {saved}.`) == "Guest, ."

  for action in [Action.click("Profile"), :fill("Name", `{saved}`), :click("Save")] {
    account.apply(app, action)
  }

  expect app.screen_of(account).title == "Profile"

  account.apply(app, :back)
  expect app.screen_of(account).title == "Home"
  expect account.fill_in(`{Name}, {saved}. {`) == `{saved}, yes. {`
}

test "an action that the screen doesn't offer is refused" {
  (action, reason) = each(
    (Action.click("Save"), "'Home' has no button 'Save'"),
    (Action.fill("Name", "Ada"), "'Home' has no field 'Name'"),
    (Action.back, "there's no screen to go back to"),
  )
  app = parse(source)
  var account = Account.fresh(app)
  expect account.apply(app, action) fails refusal and refusal.reason == reason
  expect account == Account.fresh(app)
}

fn problem_after(from: Str, to: Str) -> Text {
  _ = parse(source.replace(from, to)) catch e { return e.message }
  "none"
}

test problem_after {
  `"start": "home"`, `"start": "hom"`                         => "there's no screen 'hom'"
  `"opens": "profile"`, `"opens": "x"`                        => "there's no screen 'x'"
  `{"label": "Save",`, `{"label": "Save"}, {"label": "Save",` => "the screen 'profile' has two buttons 'Save'"
  `"name": "Acme"`, `"name": "Acme", "accent": "#fff"`        => `"accent": must be a color such as #2563eb`
  `"name": "Acme"`, `"name": "Acme", "accent": "red"`         => `"accent": must be a color such as #2563eb`
}

// Otherwise a misspelled delay would be ignored, with nothing to show for it.
test "an unknown field is refused" {
  expect problem_after(`"title": "Home"`, `"title": "Home", "slide_sm": 5`).contains("slide_sm")
}
