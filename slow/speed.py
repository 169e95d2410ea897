#!/usr/bin/env python3
"""Times each of forty taps against 300 callers, in this page and in an earlier commit's.

Run it from the project's top, on a quiet machine: slow/speed.py COMMIT
That takes some twenty-five minutes. Each key is also timed with "I kept time with the call"
ticked, so the commit has to have that box. It fails if this page's slowest tap ever takes longer to
show than that one's, by more than noise explains.
"""
import json
import os
import random
import subprocess
import sys
import tempfile

sys.dont_write_bytecode = True
sys.path.insert(0, "test")
import chromium

# Noise only adds time, so each page's best round counts. While this page looks slower, both get
# more rounds, in which bad luck would wear off.
FEWEST_ROUNDS, MOST_ROUNDS = 3, 8

# Best rounds that are within a tenth of each other, or within a frame's milliseconds, are a tie.
NOISE, FRAME = 0.1, 17

# Whether the box is ticked, and how many times as long her gaps are.
WAYS = {"unticked": (False, 1), "ticked": (True, 1), "ticked, at a third of the pace": (True, 3)}

# The fewest and most notes, the shortest and longest gap, and whether the taps are a caller's own.
# If they aren't, nobody may be likely, and then the page unfolds the whole key.
KEYS = {
    "short patterns": (4, 9, 120, 1400, True),
    "all sizes": (4, 30, 120, 1400, True),
    "long patterns": (30, 30, 120, 1400, True),
    "long patterns, no match": (30, 30, 120, 1400, False),
    "long patterns, all likely": (30, 30, 380, 520, False),
}

# Each tap is timed until the frame that shows it has been drawn.
TAP = """async gaps => {
    let clock = performance.now(), slowest = 0;
    for (const gap of gaps) {
        const press = new KeyboardEvent("keydown", {key: " ", bubbles: true, cancelable: true});
        Object.defineProperty(press, "timeStamp", {value: clock += gap});
        const start = performance.now();
        document.getElementById("pad").dispatchEvent(press);
        await new Promise(done => requestAnimationFrame(() => setTimeout(done)));
        slowest = Math.max(slowest, performance.now() - start);
    }
    return slowest;
}"""


def key_and_taps(fewest, most, shortest, longest, is_own):
    dice = random.Random(1)
    callers = []
    for i in range(300):
        notes = dice.randint(fewest, most)
        turn = min(8, notes - 1) if i % 3 == 0 else notes - 1
        phrase = [dice.randint(shortest, longest) for _ in range(turn)]
        times = [sum(phrase[at % turn] for at in range(note)) for note in range(notes)]
        callers.append({"id": str(i), "name": f"Caller {i}", "pattern": {"taps": times}})
        if i % 3 == 0:
            callers[-1]["repeats_every"] = turn
        if i == 0:
            own = [phrase[(at - 1) % turn] + dice.randint(0, 20) for at in range(40)]
    return {"callers": callers}, own if is_own else [dice.randint(shortest, longest) for _ in own]


def slowest_tap(site, key, taps, kept_time):
    with chromium.browser_for(site) as (browser, address):
        browser.visit(address)
        browser.expect_text("Bornean gibbon")
        browser.value_of(f"localStorage['stet-account/:unsent/key'] = {json.dumps(json.dumps(key))}")
        browser.visit(address)
        browser.expect_text("Caller 0")
        if kept_time:
            browser.value_of("document.querySelector('.kept-time input').click()")
            browser.expect_text("New call")
        slowest = browser.value_of(f"({TAP})({taps})")
        browser.expect_text("40 taps")
    return slowest


def is_slower(then, now):
    return now - then > max(NOISE * then, FRAME)


def best_times(sites, key, taps, kept_time):
    rounds = []
    while True:
        rounds.append([slowest_tap(site, key, taps, kept_time) for site in sites])
        then, now = (min(times) for times in zip(*rounds))
        if len(rounds) >= (MOST_ROUNDS if is_slower(then, now) else FEWEST_ROUNDS):
            return then, now


def build(project):
    subprocess.run(["stet", "build"], cwd=project, check=True, stdout=subprocess.DEVNULL)
    return os.path.join(project, "site/tmp/site")


def main(commit):
    slower = []
    with tempfile.TemporaryDirectory() as earlier:
        files = subprocess.run(["git", "archive", commit], check=True, stdout=subprocess.PIPE).stdout
        subprocess.run(["tar", "-x", "-C", earlier], input=files, check=True)
        sites = [build(earlier), build(".")]
        for name, recipe in KEYS.items():
            key, taps = key_and_taps(*recipe)
            for way, (kept_time, slowing) in WAYS.items():
                then, now = best_times(sites, key, [gap * slowing for gap in taps], kept_time)
                print(f"{name}, {way}: {then:.0f} ms then, and {now:.0f} ms now", flush=True)
                if is_slower(then, now):
                    slower.append(f"{name}, {way}")
    sys.exit(f"it's slower for {'; '.join(slower)}" if slower else 0)


main(*sys.argv[1:])
