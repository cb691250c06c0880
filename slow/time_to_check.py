#!/usr/bin/env python3
"""Prints how long To check takes a newcomer in Chromium, with 300 places that are checked once.
After `stet build`, run it in an empty folder, with PROGRAM, PORT and URL set as for a test script."""
import statistics
import sys
import time
from pathlib import Path

sys.path.append(str(Path(__file__).resolve().parents[1] / "test"))
from helpers.chromium import open_tab
from helpers.server import joined, running_server

PLACES_PER_MEMBER = 50  # This keeps each under her daily limit.

# Seconds from a press until the page has painted a frame in which the condition holds.
TIMED_PRESS = """(async () => {
  const frame = () => new Promise(done => requestAnimationFrame(() => setTimeout(done)));
  const count = selector => document.querySelectorAll(selector).length;
  const rows = count('.detail'), started = performance.now();
  document.querySelector(`%s`).click();
  while (!(%s)) await frame();
  await frame();
  return (performance.now() - started) / 1000;
})()"""

STEPS = [
    ("opening it", "[href='/checks']", "count('.detail') > 0"),
    ("Still right", ".still-right", "count('.detail') < rows"),
    ("Correct it", "[aria-label^='Correct it']", "count('dialog[open]') > 0"),
]


def fill():
    for team in range(6):
        adder = joined(f"adder-{team}")
        for number in range(PLACES_PER_MEMBER):
            place = {
                "title": f"Shop {team}-{number}",
                "kind": "Shops",
                "address": f"{number} Elm Street",
                "phone": "555 0100",
                "hours": "Mon–Fri 09:00–17:00; Sat 10:00–14:00",
                "website": "shop.example",
                "entrance": "Step-free",
            }
            adder.call("places/add", place=place)


def times_for(newcomer, slowdown):
    with open_tab(newcomer) as tab:
        tab.visit("/account")
        time.sleep(2)  # The rest of the script is fetched once the page is idle.
        tab.send("Emulation.setCPUThrottlingRate", rate=slowdown)
        times = []
        for _, control, condition in STEPS:
            times.append(tab.run(TIMED_PRESS % (control, condition)))
            time.sleep(1)
        return times


with running_server():
    fill()
    for slowdown in [1, 4]:
        runs = [times_for(joined(f"newcomer-{slowdown}-{run}"), slowdown) for run in range(3)]
        for (name, _, _), times in zip(STEPS, zip(*runs)):
            print(f"{name}, slowed {slowdown}x: {statistics.median(times):.2f} s", flush=True)
