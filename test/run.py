#!/usr/bin/env python3
# Runs the built worker with real files, sockets and signals, and a photo of 36 MB.
import subprocess

from agency import PROGRAM, Portal, open_portals, png, save, save_home, wait_for

north = Portal(slots=1)
open_portals(north=north)
save("photos/barn/front.png", png(6000))
save("photos/flat.png", png(8))
save_home("barn", price=200, photos=["barn/front.png"])
save_home("flat", photos=["flat.png"])


def status(home):
    return subprocess.check_output([PROGRAM, "status", "agency", home], text=True)


worker = subprocess.Popen([PROGRAM, "run", "agency"])
try:
    wait_for(lambda: status("barn") == "barn  north  live at 200\n")
    assert north.showing() == {"barn": 200}
    assert list(north.photos.values()) == [png(6000, caption=None)]

    save_home("barn", price=190, photos=["barn/front.png"])
    wait_for(lambda: north.showing() == {"barn": 190})

    # The home is sold while no worker is running.
    worker.kill()
    worker.wait()
    save_home("barn", status="sold")
    worker = subprocess.Popen([PROGRAM, "run", "agency"])
    wait_for(lambda: status("flat") == "flat  north  live at 100\n")
    assert north.showing() == {"flat": 100}

    worker.terminate()
    assert worker.wait(20) == 0
finally:
    worker.kill()

assert north.broken_rules == []
