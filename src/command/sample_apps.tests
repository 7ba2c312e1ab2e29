// The apps and manuals that the tests of several subjects use.
import ../main { picture, with_tool }

pub const acme_manual = """
  undo click Settings -> back
  undo click Billing -> back
  picture home
  picture settings
    click Settings
  picture billing
    click Settings
    click Billing
  picture paid
    click Settings
    click Billing
    click Pay
  picture help
    click Help
  """

pub const acme = `
  {
    "name": "Acme", "start": "home", "sign_up_ms": 300,
    "screens": {
      "home": {
        "title": "Home",
        "buttons": [{"label": "Settings", "opens": "settings"}, {"label": "Help", "opens": "help"}]
      },
      "settings": {"title": "Your settings", "buttons": [{"label": "Billing", "opens": "billing"}]},
      "billing": {
        "title": "Your bill", "load_ms": 400, "slide_ms": 150, "text": ["Paid: {paid}"],
        "buttons": [{"label": "Pay", "sets": {"paid": "yes"}}]
      },
      "help": {"title": "Ask us"}
    }
  }
  `

pub const acme_names: List<Text> = ["home", "settings", "billing", "paid", "help"]

pub fn with_acme(scene: fn()) { with_tool([("manual", acme_manual), ("app", acme)], scene) }

pub fn acme_pictures() -> List<Text> { acme_names.map(name => picture(name)) }

// Opening the inbox marks the mail as read, which only two other screens show.
const mailroom = `
  {
    "name": "Mailroom", "start": "home", "values": {"unread": "3"},
    "screens": {
      "home": {
        "title": "Home",
        "buttons": [
          {"label": "Alerts", "opens": "alerts"},
          {"label": "Inbox", "opens": "inbox", "sets": {"unread": "0"}},
          {"label": "Status", "opens": "status"},
          {"label": "Summary", "opens": "summary"},
          {"label": "Wizard", "opens": "wizard"}
        ]
      },
      "alerts": {"title": "Alerts"},
      "inbox": {"title": "Inbox"},
      "wizard": {"title": "Wizard"},
      "status": {"title": "Status", "text": ["Unread {unread}"]},
      "summary": {"title": "Summary", "text": ["{unread} waiting"]}
    }
  }
  `

// A picture of each button's screen, and `back` as the undo of each that's undoable.
pub fn mail_manual(pictured: [Str], undoable: [Str]) -> Text {
  undos = undoable.map(label => "undo click {label} -> back\n")
  pictures = pictured.map(label => "picture {label.lower_ascii()}\n  click {label}\n")
  (undos + pictures).join("")
}

pub fn with_mailroom(scene: fn()) {
  manual = mail_manual(["Inbox", "Status"], undoable: ["Inbox", "Status"])
  with_tool([("manual", manual), ("app", mailroom)], scene)
}

pub fn small_app(name: Str) -> Text {
  `{"name": "NAME", "start": "home", "screens": {"home": {"title": "Home"}}}`.replace("NAME", name)
}

// Two pictures of one screen keep a run short, so that many more orders can be tried.
pub fn with_small_app(scene: fn()) {
  with_tool([("manual", "picture a\npicture b"), ("app", small_app("Acme"))], scene)
}

pub const help_app = `
  {
    "name": "Acme", "start": "home",
    "screens": {
      "home": {"title": "Home", "buttons": [{"label": "Help", "opens": "help"}]},
      "help": {"title": "Help"}
    }
  }
  `

// Screens for `run_alone`, in which Cancel adds to the history.
pub const settings_and_team = `
  {
    "home": {
      "title": "Home",
      "buttons": [{"label": "Settings", "opens": "settings"}, {"label": "Team", "opens": "team"}]
    },
    "settings": {"title": "Settings", "buttons": [{"label": "Edit", "opens": "edit"}]},
    "edit": {"title": "Edit", "buttons": [{"label": "Cancel", "opens": "settings"}]},
    "team": {"title": "Team"}
  }
  `
