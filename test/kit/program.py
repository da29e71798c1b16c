"""Runs and times the built program, $PROGRAM, and reads what it prints."""
import json
import os
import re
import resource
import subprocess
import tempfile


def run(case, *options, timeout=300):
    """Returns what it printed, and the processor time that it took, which other load barely changes."""
    if "OLD_PROGRAM" in os.environ:
        check_no_slower(case, *options)
    before = resource.getrusage(resource.RUSAGE_CHILDREN).ru_utime
    printed = subprocess.run(
        [os.environ["PROGRAM"], *options],
        input=json.dumps(case), stdout=subprocess.PIPE, text=True, check=True, timeout=timeout,
    ).stdout
    return printed, resource.getrusage(resource.RUSAGE_CHILDREN).ru_utime - before


def check_no_slower(case, *options):
    """Runs it in turn with another build, $OLD_PROGRAM. It has to print the same, and not be clearly slower."""
    with tempfile.NamedTemporaryFile("w", suffix=".json") as file:
        json.dump(case, file)
        file.flush()
        printed = subprocess.run(
            ["stet", "profile", os.environ["OLD_PROGRAM"], os.environ["PROGRAM"], "--", file.name, *options],
            stdout=subprocess.PIPE, text=True, check=True,
        ).stdout
    assert "The outputs are the same" in printed, printed
    verdict = re.search(r"CPU: +(.*)", printed)[1]
    print(f"against the old program: {verdict}", flush=True)

    # The range is for 95% confidence, so among many cases one can look slightly slower by chance.
    slower = re.match(r"[\d.]+x slower \(between ([\d.]+)x", verdict)
    assert not slower or float(slower[1]) < 1.02


def run_for_json(case, *options):
    printed, seconds = run(case, "--json", *options)
    return json.loads(printed), seconds


def run_within(limit, name, case, *options):
    """Returns what it printed, which has to take less than `limit` seconds."""
    printed, seconds = run(case, *options, timeout=6 * limit)
    print(f"{name}: {seconds:.1f} s", flush=True)
    assert seconds < limit
    return printed


def check_in_proportion(name, seconds, plain_seconds):
    """Limits a run's time by that of the same map without the feature that's being tested."""
    print(f"{name}: {seconds:.1f} s, against {plain_seconds:.1f} s without", flush=True)
    assert seconds < 5 * plain_seconds + 1


def rows_under(title, page):
    """The rows of a table, with one space between words."""
    sections = [each for each in page.split("\n\n") if each.startswith(title)]
    return [" ".join(row.split()) for each in sections for row in each.splitlines()[2:]]


def total(name, page):
    return next(line for line in page.splitlines() if line.strip().startswith(name)).split()[-1]
