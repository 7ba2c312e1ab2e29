// The stand-in for the app that the manual is about: its screens, and what actions do to an
// account.
import json { Json }
import ./manual { Action }

pub type Color = Text where is_color(it), "must be a color such as #2563eb"

fn is_color(text: Str) -> Bool {
  text.size == 7
    and text.starts_with("#")
    and text.bytes[1..].all(byte => byte.to_digit(16) is not none)
}

pub data Button {
  label: Text,
  opens: Text? = none,  // a screen's name
  sets: Map<Text, Text> = Map(),  // values of the account
  hangs: Size = 0,  // how many of a run's first clicks take effect but are never answered
  crashes: Size = 0,  // how many clicks after those end the session
}

pub data Screen {
  title: Text,
  text: List<Text> = [],    // lines, in which {NAME} stands for a value of the account
  fields: List<Text> = [],  // each shows and edits the value of that name
  buttons: List<Button> = [],
  load_ms: Size = 0,   // how long it's loading once it's opened
  slide_ms: Size = 0,  // and how long it then moves
}

pub data App {
  name: Text,
  accent: Color = "#2563eb",
  start: Text,
  sign_up_ms: Size = 0,             // how long a fresh account takes
  values: Map<Text, Text> = Map(),  // of a fresh account
  screens: Map<Text, Screen>,
}

pub App is Json

pub data InvalidApp { message: Text }

pub fn parse(source: Str) -> App {
  app = json.decode_strict<App>(source) catch e { fail InvalidApp { message: "{e}" } }
  app.check_screen(app.start)
  for name, screen in app.screens {
    var labels = Set<Text>()
    for button in screen.buttons {
      if button.opens is some(next) { app.check_screen(next) }
      if not labels.add(button.label) {
        fail InvalidApp { message: "the screen '{name}' has two buttons '{button.label}'" }
      }
    }
  }

  app
}

fn App.check_screen(self, name: Str) {
  if not @screens.has(name) { fail InvalidApp { message: "there's no screen '{name}'" } }
}

// `earlier` has the screens that `back` returns to.
pub type Account { pub readonly screen: Text, earlier: List<Text> = [], values: Map<Text, Text> }

pub data Refusal { reason: Text }

pub fn Account.fresh(app: App) -> Account { Account { screen: app.start, values: app.values } }

pub fn App.screen_of(self, account: Account) -> read Screen {
  from self

  @screens.get(account.screen) else panic("parse checks every screen's name")
}

// A value that was never set is empty.
pub fn Account.value(self, name: Str) -> Str { @values.get(name) else "" }

pub fn Account.apply(edit self, app: App, action: Action) {
  // An action that's refused changes nothing.
  claim if fails { identical(self, old self) }

  screen = app.screen_of(self)
  match action {
    :click(label) => {
      button = screen.buttons.first_where(button => button.label == label)
        else fail Refusal { reason: "'{screen.title}' has no button '{label}'" }
      for name, value in button.sets { @values[name] = value }
      if button.opens is some(next) { @earlier.push(replace(edit @screen, next)) }
    }
    :fill(field, value) => {
      if not screen.fields.has(field) {
        fail Refusal { reason: "'{screen.title}' has no field '{field}'" }
      }

      @values[field] = value
    }
    :back => @screen = @earlier.pop()
      else fail Refusal { reason: "there's no screen to go back to" }
  }
}

// Replaces each {NAME} in a line of a screen's text.
pub fn Account.fill_in(self, line: Str) -> Text {
  var filled = "", rest = line
  while rest.cut('{') is (before, some(inside)) and inside.cut('}') is (name, some(after)) {
    filled += before
    filled += @value(name)
    rest = after
  }

  filled + rest
}
