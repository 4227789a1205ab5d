#!/usr/bin/env python3
"""Plans a large network with the built program, and checks each time with exact fractions."""
import os
import random
import subprocess
from datetime import datetime, timedelta
from fractions import Fraction

SITE_COUNT = 20_000
HORIZON = 365 * 86_400
START = datetime(2027, 3, 2, 8)

generator = random.Random(1)


def number(places, signs="+-"):
    digits = generator.randrange(10 ** generator.randrange(9))
    return f"{generator.choice(signs)}{digits}e-{places}"


def is_safe(figures, t):
    offset, rate, aging, sensitivity, swing, limit = figures
    return abs(offset + rate * t + aging / 86_400 * t * t / 2) + abs(sensitivity) * swing * t <= limit


rows = [[number(3), number(9), number(9), number(9), number(3, "+"), number(2, "+")]
        for _ in range(SITE_COUNT)]
most = 2 ** 63 - 1
rows.append([f"-{most}e-3", f"{most}e-9", f"-{most}e-9", f"-{most}e-9", f"{most}e-3", f"{most}e-3"])

with open("sites.csv", "w") as sites:
    sites.write("site,contacts,outage_start,offset_ns,rate_ppb,aging_ppb_per_day,"
                "sensitivity_ppb_per_c,swing_c,limit_ns\n")
    for n, row in enumerate(rows):
        sites.write(f"S{n},s{n}@net.test,{START.isoformat()}Z,{','.join(row)}\n")

result = subprocess.run([os.environ["PROGRAM"], "plan", "sites.csv", "--horizon", f"{HORIZON}s"],
                        capture_output=True, text=True)
assert result.returncode == 1, result.stderr

endings = set()
for row, line in zip(rows, result.stdout.splitlines()[1:-2], strict=True):
    figures = [Fraction(cell) for cell in row]
    _, _, restore_by, shown, ending, *_ = line.split()
    endings.add(ending)
    assert (restore_by == "REFUSED") == (not is_safe(figures, 0)), line
    if restore_by == "REFUSED":
        continue

    seconds = int(shown)
    assert restore_by == f"{(START + timedelta(seconds=seconds)).isoformat()}Z", line
    assert is_safe(figures, seconds) and seconds <= HORIZON, line
    assert is_safe(figures, seconds + 1) == (ending == "capped"), line
    assert ending != "capped" or seconds == HORIZON, line

    # An earlier crossing would show where the drift, with the temperature either way, turns back.
    _, rate, aging, sensitivity, swing, _ = figures
    for thermal in [sensitivity * swing, -sensitivity * swing] if aging else []:
        turn = round(-(rate + thermal) * 86_400 / aging)
        assert not 0 <= turn <= seconds or is_safe(figures, turn), line

assert endings == {"its", "reaches", "capped"}, endings
