#!/usr/bin/env python3
# A large agency: 3,000 homes with ten photos each, and three portals with 200 slots each.
import subprocess
import time

from agency import PROGRAM, Portal, open_portals, png, save, save_home, wait_for


def tour(number):
    return f"https://video.example/Caf%C3%A9/watch?v=Qx7-aB3&n={number}"


portals = {name: Portal(slots=200) for name in ["north", "south", "west"]}
open_portals(**portals)
for number in range(3009):
    save(f"photos/{number}.png", png(8))
for number in range(3000):
    photos = [f"{number + offset}.png" for offset in range(10)]
    description = "A fine home. " * 100
    save_home(f"home-{number}", price=1000 + number, photos=photos, description=description, tour=tour(number))


def all_show(numbers):
    expected = {f"home-{number}": 1000 + number for number in numbers}
    return all(portal.showing() == expected for portal in portals.values())


began = time.monotonic()
subprocess.run([PROGRAM, "sync", "agency"], check=True, stderr=subprocess.DEVNULL)
print(f"the portals were filled in {time.monotonic() - began:.1f} s")
assert all_show(range(2800, 3000))
for portal in portals.values():
    assert all(ad["details"]["tour"] == tour(ad["details"]["price"] - 1000) for ad in portal.adverts.values())

worker = subprocess.Popen([PROGRAM, "run", "agency"], stderr=subprocess.DEVNULL)
try:
    for number in range(2950, 3000):
        save_home(f"home-{number}", status="sold")
    wait_for(lambda: all_show(range(2750, 2950)), 120)
finally:
    worker.kill()

assert all(portal.broken_rules == [] for portal in portals.values())

# Swaps are turned on, and the hundred cheapest homes are promoted.
worker.wait()
subprocess.run([PROGRAM, "sync", "agency"], check=True, stderr=subprocess.DEVNULL)
with open("agency/portals.json", "rb") as file:
    save("portals.json", file.read().replace(b'"slots"', b'"min_stay_seconds": 0, "slots"'))
for number in range(100):
    photos = [f"{number + offset}.png" for offset in range(10)]
    save_home(f"home-{number}", price=1000 + number, photos=photos, priority=1)
queue = subprocess.check_output([PROGRAM, "queue", "agency", "west"], text=True).splitlines()
assert len(queue) == 2750
assert queue[99:101] == ["100. home-0: replaces home-2849", "101. home-2749: waits"]

began = time.monotonic()
subprocess.run([PROGRAM, "sync", "agency"], check=True, stderr=subprocess.DEVNULL)
print(f"the swaps took {time.monotonic() - began:.1f} s")
live = [*range(100), *range(2850, 2950)]
assert all_show(live)
assert all(portal.broken_rules == [] for portal in portals.values())

# Every listing is damaged at once. They're all named, and withdrawn only when there's no grace left.
for number in range(3000):
    save_home(f"home-{number}", status="Sold")
result = subprocess.run([PROGRAM, "sync", "agency"], capture_output=True, text=True)
assert result.returncode == 1 and result.stderr.count("its listing can't be read") == 3000
assert all_show(live)

with open("agency/portals.json", "rb") as file:
    save("portals.json", file.read().replace(b'"slots"', b'"grace_seconds": 0, "slots"'))
assert subprocess.run([PROGRAM, "sync", "agency"], stderr=subprocess.DEVNULL).returncode == 1
assert all_show([])
