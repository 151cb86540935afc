"""Runs the built program on a script, in the current folder."""
import os
import subprocess
from pathlib import Path

PROGRAM = os.path.abspath(os.environ["PROGRAM"])


def keep_options(names):
    return [word for name in names for word in ("--keep", name)]


def organize(source, keep=()):
    """Returns the organized script, or None if it's refused, with what the command said."""
    script, output = Path("script.py"), Path("output.py")
    script.write_text(source, encoding="utf-8")
    output.unlink(missing_ok=True)
    command = [PROGRAM, *keep_options(keep), script, output]
    done = subprocess.run(command, capture_output=True, text=True)
    assert script.read_text(encoding="utf-8") == source, "the script was changed"
    assert set(os.listdir()) <= {script.name, output.name}, "the script was run"
    if done.returncode == 1 and "needs changes first" in done.stderr:
        assert not output.exists(), "a refused script was written"
        return None, done.stderr
    assert done.returncode == 0, done.stderr
    return output.read_text(encoding="utf-8"), done.stdout
