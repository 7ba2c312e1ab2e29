#!/usr/bin/env python3
# Retakes a manual of two hundred pictures with the built program, before and after redesigns.
import json
import os
import pathlib
import subprocess
import xml.etree.ElementTree as xml

screens = {"home": {"title": "Home", "buttons": []}}
lines = []
expected = {}  # for each picture, text that it has to show
for chapter in range(10):
    name = f"Chapter {chapter}"
    screens["home"]["buttons"].append({"label": name, "opens": name})
    screens[name] = {"title": name, "load_ms": 60, "buttons": []}
    lines.append(f"undo click {name} -> back")
    for page in range(10):
        title = f"Page {chapter}.{page}"
        screens[name]["buttons"].append({"label": title, "opens": title})
        screens[title] = {
            "title": title,
            "slide_ms": 40,
            "text": ["Starred: {star}."],
            "buttons": [{"label": "Star", "sets": {"star": title}}],
        }
        recipe = [f"  click {name}", f"  click {title}"]
        lines += [f"undo click {title} -> back", f"picture c{chapter}-p{page}", *recipe]
        expected[f"c{chapter}-p{page}"] = {title, "Starred: ."}

        # A star has no undo, and would show on every later page if its session weren't reset.
        lines += [f"picture c{chapter}-p{page}-starred", *recipe, "  click Star"]
        expected[f"c{chapter}-p{page}-starred"] = {title, f"Starred: {title}."}

screens["Chapter 2"]["buttons"][3]["hangs"] = 1
screens["Chapter 7"]["buttons"][5]["crashes"] = 2
pathlib.Path("manual").write_text("\n".join(lines))


def retake(app_name, *options):
    app = {"name": app_name, "start": "home", "sign_up_ms": 100, "screens": screens}
    pathlib.Path("app").write_text(json.dumps(app))
    command = [os.environ["PROGRAM"], "manual", "app", "shots", "--sessions", "8", *options]
    run = subprocess.run(command, capture_output=True, text=True)
    return run.returncode, run.stdout.splitlines()[200:]


def check_pictures(app_name_of):
    assert len(os.listdir("shots")) == 200
    for picture, texts in expected.items():
        image = xml.parse(f"shots/{picture}.svg").getroot()
        content = image.find("{http://www.w3.org/2000/svg}g")
        assert content.get("transform") == "translate(32 52)", f"{picture} was still sliding"
        shown = set(image.itertext())
        assert texts | {app_name_of(picture)} <= shown, (picture, shown)


result = retake("Acme")
assert result == (0, ["200 new, 0 unchanged, 0 broken steps"]), result
check_pictures(lambda picture: "Acme")

screens["home"]["buttons"][4]["label"] = "Part 4"
result = retake("Apex")
assert result == (1, [
    "broken     click Chapter 4: 'Home' has no button 'Chapter 4' (20 pictures beneath it)",
    "180 new, 0 unchanged, 20 kept, 1 broken step",
]), result
check_pictures(lambda picture: "Acme" if picture.startswith("c4-") else "Apex")

# Now a star has an undo, which restores its own page but leaves a note on the next one.
screens["home"]["buttons"][4]["label"] = "Chapter 4"
for chapter in range(10):
    for page in range(10):
        screen = screens[f"Page {chapter}.{page}"]
        screen["buttons"][0]["sets"][f"note {chapter}.{page + 1}"] = "left behind"
        screen["buttons"].append({"label": "Unstar", "sets": {"star": ""}})
        screen["text"].append(f"Note: {{note {chapter}.{page}}}.")
for texts in expected.values():
    texts.add("Note: .")
pathlib.Path("manual").write_text("\n".join([*lines, "undo click Star -> click Unstar"]))

code, (*spoiled, summary) = retake("Apex", "--check-undos")
assert (code, summary) == (1, f"200 new, 0 unchanged, 0 broken steps, {len(spoiled)} spoiled")
check_pictures(lambda picture: "Apex")

# Which pictures are spoiled depends on how the work was divided, but a first page never is.
names = [line.split()[1].rstrip(":") for line in spoiled]
assert names == [name for name in expected if name in names and "-p0" not in name], names
assert all(line.startswith("spoiled ") and line.endswith("click Star") for line in spoiled), spoiled
