// Small generated apps, and a plain model of what a recipe comes to in one. The model follows the
// recipe from a fresh account, and shares no code with the worker or the stand-in.
import json
import ./app { App, Screen }
import ./samples { Button, Clicks }

type Place = home | inbox | shop
type Delay = Int where 0 <= it <= 500

// Two failures are too few to break a step.
table Condition | hangs: Size | crashes: Size {
  sound         | 0           | 0
  flaky         | 1           | 1
  hangs_twice   | 2           | 0
  crashes_twice | 0           | 2
  hanging       | 999         | 0
  crashing      | 0           | 999
  removed       | 0           | 0
}

// A button may open a screen, and may leave its label as a mark that every screen shows. `back`
// doesn't remove a mark, so some of the declared undos are bad ones.
data Control { opens: Place?, leaves_mark: Bool, condition: Condition }
data Page { controls: [Control; 3], load_ms: Delay, slide_ms: Delay }
pub data Design { pages: [Page; 3] }

pub type Ending = shows(title: Text, mark: Text) | breaks(path: List<Button>, trouble: Text)

pub fn Design.follow(self, recipe: [Button]) -> Ending {
  var place = Place.home, mark = ""
  for index, button in recipe {
    control = @pages[Int(place)].controls[Int(button)]
    path = recipe[..index + 1]
    match control.condition {
      :hanging => return :breaks(path, "it timed out")
      :crashing => return :breaks(path, "the session crashed")
      :removed => return :breaks(path, "'{place.name}' has no button '{button.name}'")
      :sound | :flaky | :hangs_twice | :crashes_twice => {}
    }

    if control.leaves_mark { mark = button.name }
    place = control.opens else place
  }

  :shows(place.name, mark)
}

pub fn Design.app_file(self) -> Text {
  screens = Map.of(Place.all, place => (Text(place.name), @pages[Int(place)].screen(place)))
  json.encode(App { name: "Acme", start: "home", screens })
}

fn Page.screen(self, place: Place) -> Screen {
  var screen = Screen {
    title: place.name,
    text: [`Mark: {mark}.`],
    load_ms: @load_ms,
    slide_ms: @slide_ms,
  }

  for button in Button.all {
    control = @controls[Int(button)]
    if control.condition is :removed { continue }

    var sets = Map<Text, Text>()
    if control.leaves_mark { sets["mark"] = button.name }
    screen.buttons.push(app.Button {
      label: button.name,
      opens: control.opens.map(next => Text(next.name)),
      sets,
      hangs: control.condition.hangs,
      crashes: control.condition.crashes,
    })
  }

  screen
}

// Each picture is named for its position.
pub fn manual_file(recipes: [Clicks], undoable: [Button]) -> Text {
  var text = ""
  for button in Set.of(undoable) { text += "undo click {button.name} -> back\n" }
  for index, recipe in recipes {
    text += "picture {index}\n"
    for button in recipe { text += "  click {button.name}\n" }
  }

  text
}
