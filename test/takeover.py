#!/usr/bin/env python3
# Takes the agency's folder or its lock away from a running worker, on a real disk.
import os
import shutil
import subprocess

from agency import PROGRAM, Portal, open_portals, png, save, save_home, wait_for

north = Portal(slots=1)
open_portals(north=north)
save("photos/front.png", png(8))


def replace_with_copy(folder):
    shutil.copytree(folder, "copy")
    shutil.rmtree("original", ignore_errors=True)
    os.rename(folder, "original")
    os.rename("copy", folder)


def is_live(home):
    return "north  live" in subprocess.check_output([PROGRAM, "status", "agency", home], text=True)


def check_takeover(take_away, start_in="."):
    save_home("barn", photos=["front.png"])
    save_home("flat", status="draft")
    command = [PROGRAM, "run", os.path.relpath("agency", start_in)]
    worker = subprocess.Popen(command, cwd=start_in, stderr=subprocess.PIPE, text=True)
    try:
        wait_for(lambda: is_live("barn"))
        take_away()
        save_home("barn", status="sold")
        save_home("flat", photos=["front.png"])
        subprocess.run([PROGRAM, "sync", "agency"], check=True)
        assert worker.wait(30) == 3
        assert "lock" in worker.stderr.read().splitlines()[-1]
    finally:
        worker.kill()

    assert north.showing() == {"flat": 100} and north.broken_rules == []


check_takeover(lambda: replace_with_copy("agency"))
check_takeover(lambda: replace_with_copy("agency"), start_in="agency")
check_takeover(lambda: replace_with_copy("agency/state"))
check_takeover(lambda: os.remove("agency/state/lock"))
