#!/usr/bin/env python3
"""Reports on a long night at a big ranch: 60 mounts, each read every second for 14 hours.

The logs are made here, apart from the program's own demo, and each mount has one known fault.
The night is run twice: in calm air, and in rough air from dusk to dawn, which is the most work.
"""
import json, math, os, random, re, subprocess, time

MOUNTS, CYCLE, EXPOSURE, EXPOSURES = 60, 320, 300, 157
random.seed(1)
stamps = [
    time.strftime("%Y-%m-%dT%H:%M:%SZ", time.gmtime(1_799_456_400 + second))
    for second in range(CYCLE * EXPOSURES)
]


def log_with(fault, noise):
    lines = []
    for second, stamp in enumerate(stamps):
        count, age = divmod(second, CYCLE)
        ra, dec = random.gauss(0, noise), random.gauss(0, noise)
        if fault == "gear":
            ra += 4 * math.sin(math.tau * second / 430)
        if fault == "drift":
            dec += 0.02 * age
        if count % 10 == 9 and 100 <= age < 130:  # A gust crosses the whole ranch.
            ra += 25
        if age <= 15:  # The mount is settling.
            ra += 60 * math.cos(age)
        lines.append(f"{stamp} guide {ra:.2f} {dec:.2f}")
        event = {0: "dither 15", 19: "start", 19 + EXPOSURE: "end"}.get(age)
        if event:
            lines.append(f"{stamp} {event}")
    return "\n".join(lines) + "\n"


def check_night(noise, expected, spells):
    faults = list(expected)
    logs = {fault: log_with(fault, noise) for fault in faults}
    os.makedirs("night", exist_ok=True)
    mounts = []
    for index in range(MOUNTS):
        fault = faults[index % 3]
        gears = [{"name": "worm", "period": 430}, {"name": "pulley", "period": 61}]
        mounts.append({"name": f"M{index}", "owner": fault, "gears": gears,
                       "east": index % 10 * 5, "north": index // 10 * 5})
        with open(f"night/M{index}.log", "w") as log:
            log.write(logs[fault])
    with open("ranch.json", "w") as ranch:
        json.dump({"name": "Big", "mounts": mounts}, ranch)

    command = [os.environ["PROGRAM"], "report", "ranch.json", "night"]
    subprocess.run(command, check=True, timeout=120)

    for fault, minutes in expected.items():
        with open(f"night/reports/{fault}.txt", encoding="utf-8") as report:
            text = report.read()
        rows = re.findall(r"^  (\w\D+?) +([\d.]+) min", text, re.MULTILINE)
        found = [(name, float(value)) for name, value in rows if float(value) > 0]
        assert found == list(minutes.items()) * (MOUNTS // 3), (fault, found)
        assert text.count("Rough air from") == spells * (MOUNTS // 3), fault


# 15 of the 157 exposures have a gust. The worm is only likely for the first 4.
expected = {
    "none": {"Usable": 710, "Weather (wind)": 75},
    "gear": {"Gears": 710, "Weather (wind)": 75},
    "drift": {"Alignment (drift)": 710, "Weather (wind)": 75},
}
check_night(0.25, expected, spells=0)

# Rough air spoils the sound mounts' exposures, and excuses none of the larger faults.
expected["none"] = {"Weather (wind)": 75, "Weather (rough air)": 710}
check_night(1.25, expected, spells=1)
