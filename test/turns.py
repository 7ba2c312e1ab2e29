#!/usr/bin/env python3
# Changes the inputs of the built program while it waits, with real pipes, links and renames.
import contextlib
import fcntl
import os
import pathlib
import shutil
import subprocess


def app(name):
    return f'{{"name": "{name}", "start": "home", "screens": {{"home": {{"title": "Home"}}}}}}'


def save(path, text):
    pathlib.Path("saving").write_text(text)
    os.rename("saving", path)


# Runs a shell line while the folder is locked, and gives the run its turn after the `with` block.
@contextlib.contextmanager
def waiting_run(line, pictures, name):
    save("manual", "picture a\n")
    save("app", app("Acme"))
    shutil.rmtree("shots", ignore_errors=True)
    os.mkdir("shots")
    holder = os.open("shots", os.O_RDONLY)
    fcntl.flock(holder, fcntl.LOCK_EX)

    script = 'retake() { timeout 60 "$PROGRAM" "$@"; }; ' + line
    run = subprocess.Popen(["bash", "-c", script], text=True,
                           stdout=subprocess.PIPE, stderr=subprocess.PIPE)
    first_line = run.stderr.readline()
    assert first_line == "retake: waiting for another run on shots\n", (line, first_line)
    yield

    os.close(holder)
    assert (run.stderr.read(), run.wait()) == ("", 0), line
    assert sorted(os.listdir("shots")) == [f"{picture}.svg" for picture in pictures], line
    for picture in pictures:
        assert f">{name}<" in pathlib.Path(f"shots/{picture}.svg").read_text(), line


os.mkfifo("pipe")
for line, pictures, name in [
    ("retake manual app shots", "ab", "Apex"),
    ("cat manual | retake /dev/stdin app shots", "a", "Apex"),
    ("retake /dev/stdin app shots <<< 'picture a'", "a", "Apex"),
    ("retake <(cat manual) app shots", "a", "Apex"),
    ("timeout 60 cp manual pipe & retake pipe app shots", "a", "Apex"),
    ("retake manual <(cat app) shots", "ab", "Acme"),
]:
    with waiting_run(line, pictures, name):
        save("manual", "picture a\npicture b\n")
        save("app", app("Apex"))

with waiting_run("retake /dev/stdin app shots < manual", "ab", "Acme"):
    pathlib.Path("manual").write_text("picture a\npicture b\n")

with waiting_run("timeout 60 cp manual pipe & retake pipe app shots", "a", "Acme"):
    os.remove("pipe")

os.symlink("app", "current")
with waiting_run("retake manual current shots", "a", "Apex"):
    save("app", app("Apex"))

with waiting_run("retake manual current shots", "a", "Apex"):
    save("other", app("Apex"))
    os.remove("current")
    os.symlink("other", "current")
