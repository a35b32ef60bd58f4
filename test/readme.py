#!/usr/bin/env python3
# Runs the example in README.md as it's shown, but with this build and a free port.
import os
import pathlib
import re
import subprocess

readme = (pathlib.Path(__file__).parent.parent / "README.md").read_text(encoding="utf-8")
example = readme.split("\n## Try it\n")[1].split("\n## ")[0].replace("8099", os.environ["PORT"])
_build, *steps, stop = re.findall(r"```sh\n(.*?)```", example, re.DOTALL)
[expected] = re.findall(r"```text\n(.*?)```", example, re.DOTALL)

script = f"""publisher() {{ "$PROGRAM" "$@"; }}; trap '{stop}' EXIT\n""" + "".join(steps)
assert subprocess.check_output(["sh", "-ec", script], text=True) == expected

photo, advert = re.findall(r"PUT (\S+)", pathlib.Path("portal.log").read_text())
assert photo.startswith(f"{advert}/photos/")
