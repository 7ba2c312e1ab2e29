// Draws the stand-in app's screens as SVG.
import markup
import unicode
import ./app { Account, App, Button }

const margin = 32
const min_width = 640
const min_height = 360
const bar_height = 52

// A generous average for one character, in pixels, since the viewer chooses the font.
const text_column = 9
const title_column = 16

// `slide` is how many pixels the content still has to move to its place.
pub fn screen(app: App, account: Account, slide: Int = 0) -> Text {
  shown = app.screen_of(account)
  lines = shown.text.map(line => account.fill_in(line))
  texts = [copy app.name]
    + lines
    + shown.fields
    + shown.buttons.map(button => copy button.label)
    + shown.fields.map(field => Text(account.value(field)))
  widest = max(
    texts.map(text => unicode.display_width(text) * text_column).max() else 0,
    unicode.display_width(shown.title) * title_column,
  )
  inner_width = max(min_width - 2 * margin, widest + 2 * margin)

  var parts: List<Html> = ["<text y='48' font-size='26' font-weight='bold'>{shown.title}</text>"]
  var top = 64
  for line in lines {
    parts.push("<text y='{top + 18}' fill='#475569'>{line}</text>")
    top += 26
  }

  top += 12
  for name in shown.fields {
    parts.push(field(name, account.value(name), top, inner_width))
    top += 72
  }

  for each_button in shown.buttons {
    parts.push(button(each_button, app, top, inner_width))
    top += 46
  }

  content: Html = "<g transform='translate({margin + slide} {bar_height})'>{parts}</g>"
  window(app, inner_width + 2 * margin, max(min_height, bar_height + top + margin), content)
}

pub fn loading(app: App) -> Text {
  window(app, min_width, min_height, "<text x='{margin}' y='100' fill='#94a3b8'>Loading…</text>")
}

fn window(app: App, width: Int, height: Int, content: Html) -> Text {
  image: Html = """
    <svg xmlns="http://www.w3.org/2000/svg" width="{width}" height="{height}" font-family="sans-serif" font-size="15" fill="#0f172a">
    <rect width="{width}" height="{height}" fill="#f8fafc"/>
    <rect width="{width}" height="{bar_height}" fill="{app.accent}"/>
    <text x="{margin}" y="32" font-weight="bold" fill="#ffffff">{app.name}</text>
    {content}
    </svg>
    """
  image.xml() + "\n"
}

fn field(name: Str, value: Str, top: Int, width: Int) -> Html {
  """
    <text y="{top + 14}" font-size="13" fill="#475569">{name}</text>
    <rect y="{top + 22}" width="{width}" height="36" rx="6" fill="#ffffff" stroke="#94a3b8"/>
    <text x="14" y="{top + 45}">{value}</text>
    """
}

// A button that only leads somewhere is a menu row, and any other stands out in the accent color.
fn button(shown: Button, app: App, top: Int, width: Int) -> Html {
  if shown.opens is not none and shown.sets.is_empty() {
    return """
      <rect y="{top}" width="{width}" height="38" rx="6" fill="#ffffff" stroke="#e2e8f0"/>
      <text x="14" y="{top + 24}">{shown.label}</text>
      <path d="M{width - 22} {top + 13}l6 6l-6 6" fill="none" stroke="{app.accent}" stroke-width="2"/>
      """
  }

  snug_width = unicode.display_width(shown.label) * text_column + 28
  """
    <rect y="{top}" width="{snug_width}" height="38" rx="6" fill="{app.accent}"/>
    <text x="{snug_width / 2}" y="{top + 24}" text-anchor="middle" fill="#ffffff">{shown.label}</text>
    """
}
