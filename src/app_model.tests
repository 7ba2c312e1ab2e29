// Small generated apps, and a plain model of what a recipe comes to in one. The model follows the
// recipe from a fresh account, and shares no code with the worker or the stand-in.
import json
import ./app { App, Screen }
import ./samples { Button }

pub type Place = home | inbox | shop
type Delay = Int where 0 <= it <= 500

// Two failures are too few to break a step.
table Condition | hangs: Size | crashes: Size {
  sound         | 0           | 0
  flaky         | 1           | 1
  hangs_twice   | 2           | 0
  crashes_twice | 0           | 2
  hanging       | 999         | 0
  crashing      | 0           | 999
  removed       | 0           | 0
}

// A button may open a screen, and may leave its label as a mark. Every screen shows the mark,
// except that the home screen may hide it. `back` doesn't remove a mark, so some of the declared
// undos are bad ones.
data Control { opens: Place?, leaves_mark: Bool, condition: Condition }
data Page { controls: [Control; 3], load_ms: Delay, slide_ms: Delay }
pub data Design { pages: [Page; 3] }

// The screen that each button of each screen opens.
pub data Links { opens: [[Place?; 3]; 3] }

// Every button works and leaves no mark, so that many undos bring back the earlier screen.
pub fn Links.design(self) -> Design {
  plain = Control { opens: none, leaves_mark: false, condition: :sound }
  var pages = [Page { controls: [plain; 3], load_ms: 0, slide_ms: 0 }; 3]
  for place, row in @opens {
    for button, opens in row { pages[place].controls[button].opens = opens }
  }

  Design { pages }
}

// Every button works, and those in `marking` leave a mark.
pub fn Links.marking_design(self, marking: [Button]) -> Design {
  var design = @design()
  for edit page in design.pages {
    for button in marking { page.controls[Int(button)].leaves_mark = true }
  }

  design
}

pub type Step = click(Button) | back

pub fn Step.line(self) -> Text {
  match self {
    :click(button) => "click {button.name}"
    :back => "back"
  }
}

pub const every_step: List<Step> = [:click(:a), :click(:b), :click(:c), :back]

// Every recipe of at most this many steps, shortest first.
pub fn every_recipe(max_steps: Size) -> List<List<Step>> {
  var recipes: List<List<Step>> = [[]], longest: List<List<Step>> = [[]]
  for _ in 0..max_steps {
    longest = longest.flat_map(recipe => every_step.map(step => recipe + [step]))
    recipes.extend(longest)
  }

  recipes
}

pub type Ending = shows(title: Text, mark: Text) | breaks(path: List<Step>, trouble: Text)

pub fn Design.follow(self, recipe: [Step]) -> Ending {
  var place = Place.home, history = List<Place>(), mark = ""
  for index, step in recipe {
    path = recipe[..index + 1]
    :click(button) = step else {
      place = history.pop() else return :breaks(path, "there's no screen to go back to")
      continue
    }

    control = @pages[Int(place)].controls[Int(button)]
    match control.condition {
      :hanging => return :breaks(path, "it timed out")
      :crashing => return :breaks(path, "the session crashed")
      :removed => return :breaks(path, "'{place.name}' has no button '{button.name}'")
      :sound | :flaky | :hangs_twice | :crashes_twice => {}
    }

    if control.leaves_mark { mark = button.name }
    if control.opens is some(next) {
      history.push(place)
      place = next
    }
  }

  :shows(place.name, mark)
}

// If the home screen hides the mark, an undo that leads there can leave one behind unnoticed.
pub fn Design.app_file(self, home_hides_mark: Bool = false) -> Text {
  screens = Map.of(Place.all, place => {
    screen = @pages[Int(place)].screen(place)
    (
      Text(place.name),
      if home_hides_mark and place is :home { Screen { ..screen, text: [] } } else { screen },
    )
  })

  json.encode(App { name: "Acme", start: "home", screens })
}

fn Page.screen(self, place: Place) -> Screen {
  var screen = Screen {
    title: place.name,
    text: [`Mark: {mark}.`],
    load_ms: @load_ms,
    slide_ms: @slide_ms,
  }

  for button in Button.all {
    control = @controls[Int(button)]
    if control.condition is :removed { continue }

    var sets = Map<Text, Text>()
    if control.leaves_mark { sets["mark"] = button.name }
    screen.buttons.push(app.Button {
      label: button.name,
      opens: control.opens.map(next => Text(next.name)),
      sets,
      hangs: control.condition.hangs,
      crashes: control.condition.crashes,
    })
  }

  screen
}

// Each picture is named for its position.
pub fn manual_file(recipes: [List<Step>], undos: Map<Step, Step>) -> Text {
  var text = ""
  for step, by in undos { text += "undo {step.line()} -> {by.line()}\n" }
  for index, recipe in recipes {
    text += "picture {index}\n"
    for step in recipe { text += "  {step.line()}\n" }
  }

  text
}
