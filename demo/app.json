{
  "name": "Ledgerly",
  "accent": "#0f766e",
  "start": "dashboard",
  "sign_up_ms": 400,
  "values": {"Name": "Ada Lovelace", "team": "It's just you so far."},
  "screens": {
    "dashboard": {
      "title": "Dashboard",
      "text": ["Welcome, {Name}."],
      "buttons": [
        {"label": "Invoices", "opens": "invoices"},
        {"label": "Reports", "opens": "reports", "hangs": 1},
        {"label": "Settings", "opens": "settings"}
      ]
    },
    "invoices": {
      "title": "Invoices",
      "load_ms": 200,
      "buttons": [{"label": "New invoice", "opens": "new-invoice"}]
    },
    "new-invoice": {
      "title": "New invoice",
      "slide_ms": 150,
      "fields": ["Customer", "Amount"],
      "buttons": [{"label": "Send", "opens": "sent", "sets": {"status": "sent"}}]
    },
    "sent": {
      "title": "On its way",
      "text": ["Your invoice to {Customer} has been {status}."]
    },
    "reports": {
      "title": "Reports",
      "load_ms": 600,
      "text": ["Your first report appears once an invoice is paid."]
    },
    "settings": {
      "title": "Settings",
      "buttons": [
        {"label": "Profile", "opens": "profile"},
        {"label": "Team", "opens": "team", "crashes": 1}
      ]
    },
    "profile": {"title": "Your profile", "fields": ["Name"]},
    "team": {
      "title": "Your team",
      "text": ["{team}"],
      "fields": ["E-mail"],
      "buttons": [{"label": "Invite", "sets": {"team": "One invitation is waiting."}}]
    }
  }
}
