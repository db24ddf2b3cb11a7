#!/usr/bin/env python3
# Runs README.md's example in one shell, with the built server on a free port. Each `json` block has
# to be what the `sh` block before it printed, where "…" stands for any value.
import json
import os
import pathlib
import re
import shutil
import subprocess

if not shutil.which("curl"):
    pathlib.Path(os.environ["SKIP_FILE"]).write_text("the example needs curl")
    raise SystemExit


def matches(shown, printed):
    if isinstance(shown, dict):
        return shown.keys() == printed.keys() and all(matches(shown[name], printed[name]) for name in shown)
    return shown in ("…", printed)


readme = (pathlib.Path(__file__).resolve().parent.parent / "README.md").read_text(encoding="utf-8")
script = ["set -e", "trap 'kill $!; wait' EXIT", "stet() { :; }"]
replies = []
for kind, block in re.findall(r"^```(sh|json)\n(.*?)^```", readme, re.DOTALL | re.MULTILINE):
    if kind == "sh":
        script.append(f"{{\n{block}}} > {len(script)}.out".replace(":8080", ":$PORT"))
    else:
        replies.append((json.loads(block), f"{len(script) - 1}.out"))

os.mkdir("tmp")
os.symlink(os.environ["PROGRAM"], "tmp/main")
subprocess.run(["sh", "-c", "\n".join(script)], check=True)
for shown, output in replies:
    printed = json.loads(pathlib.Path(output).read_text())
    assert matches(shown, printed), printed
assert any(shown.get("session", {}).get("status") == "focused" for shown, _ in replies)
