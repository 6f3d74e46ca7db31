"""What the scripts share. It has no #! line, so it isn't run as a test itself.

Each script starts in an empty folder, with the built program's path in $PROGRAM.
"""
import json
import os
import subprocess
from pathlib import Path

PROGRAM = os.environ["PROGRAM"]


def attempt(*arguments, text="", **options):
    """Runs the program with `text` as its input. The options are those of `subprocess.run`."""
    command = [PROGRAM, *arguments]
    return subprocess.run(command, input=text, encoding="utf-8", capture_output=True, **options)


def run(*arguments, **options):
    """Like `attempt`, but the program has to succeed. Returns what it printed."""
    result = attempt(*arguments, **options)
    assert result.returncode == 0, result
    return result.stdout


def write_waiting(box, number, origin, text, promised=None):
    """Saves a comment as a drop would, under a name made from `number`, but far more quickly.

    With no promise, it's saved as an older program's were.
    """
    saved = {"origin": origin, "text": text}
    if promised is not None:
        saved["promised"] = promised
    Path(f"{box}/holding/waiting/{number:032x}.json").write_text(json.dumps(saved))


def waiting_texts(box):
    return [json.loads(file.read_text())["text"] for file in Path(box, "holding/waiting").iterdir()]


def only_batch(box):
    [batch] = Path(box, "released").iterdir()
    return batch


def details_of(paths):
    """Returns what would show a change to any of these. Times of access are left out."""
    stats = {path: path.lstat() for path in paths}
    return {
        path: (stat.st_ino, stat.st_size, stat.st_nlink, stat.st_mtime_ns, stat.st_ctime_ns)
        for path, stat in stats.items()
    }


def snapshot(box):
    return details_of([Path(box), *Path(box).rglob("*")])
