#!/usr/bin/env python3
"""Runs the built program on real trees, and reads its plans as an administrator would."""
import collections
import datetime
import os
import random
import re
import subprocess
import time
import zoneinfo

LONG_AGO = time.time() - 400 * 86400
Row = collections.namedtuple("Row", "action folders scan changes pace branch")
RuledRow = collections.namedtuple("RuledRow", "action folders scan changes pace rule branch")


def survey(*arguments, zone="UTC"):
    """Returns the output, and the plan's rows by branch."""
    command = [os.environ["PROGRAM"], *arguments]
    output = subprocess.check_output(command, text=True, env=os.environ | {"TZ": zone})
    lines = [line for line in output.splitlines() if line.startswith(("watch ", "rescan "))]
    make_row = RuledRow if any(argument.startswith("--rules") for argument in arguments) else Row
    rows = [make_row(*re.split(r" {2,}", line)) for line in lines]
    plan = {row.branch: row for row in rows}
    assert len(plan) == len(rows), output
    return output, plan


def add_file(path, modified):
    open(path, "w").close()
    os.utime(path, (modified, modified))


def part_of(folder, plan):
    while folder not in plan:
        folder = os.path.dirname(folder) or "."
    return folder


def large_tree_is_covered_within_the_limit():
    rng = random.Random(1)
    folders = ["."]
    os.mkdir("large")
    for n in range(50_000):
        folders.append(os.path.normpath(f"{rng.choice(folders)}/{n}"))
        os.mkdir(f"large/{folders[-1]}")
    for folder in rng.sample(folders, 30):
        for day in range(28):
            add_file(f"large/{folder}/day{day}", time.time() - day * 86400)
    for folder in folders:
        os.utime(f"large/{folder}", (LONG_AGO, LONG_AGO))

    for limit, reserve, most in [(0, "0", 0), (101, "10%", 90), (8192, "200", 7992), (32768, "0", 32768)]:
        output, plan = survey("large", f"--limit={limit}", f"--reserve={reserve}", "--dates=modified")
        counts = collections.Counter(part_of(folder, plan) for folder in folders)
        assert {branch: f"{count:,}" for branch, count in counts.items()} == {
            branch: row.folders for branch, row in plan.items()
        }, output
        watches = sum(count for branch, count in counts.items() if plan[branch].action == "watch")
        assert most / 2 <= watches <= most and f"Watches: {watches:,} of" in output, output
        assert len(plan) <= 20, output

    return folders


def many_rules_are_kept_on_a_large_tree(folders, least_minutes, need_watches):
    rng = random.Random(2)
    most_minutes = {"watch": 0, "within 20m": 20, "within 3h": 180, "background": 1440, "auto": 1440}
    rules = {".": "auto"} | {path: rng.choice(list(most_minutes)) for path in rng.sample(folders, 1000)}
    with open("large.rules", "w") as file:
        file.writelines(f"{rule} {path}\n" for path, rule in rules.items())

    asked = {folder: rules[part_of(folder, rules)] for folder in folders}
    limit = sum(rule in need_watches for rule in asked.values()) + 500
    budget = [f"--limit={limit}", "--reserve=0", f"--min-interval={least_minutes}m"]
    output, plan = survey("large", "--rules=large.rules", *budget, "--dates=modified")
    assert rules.keys() <= plan.keys() and len(plan) <= len(rules) + 19, output

    watches = 0
    for folder, rule in asked.items():
        row = plan[part_of(folder, plan)]
        *_, count, unit = ("0 min" if row.action == "watch" else row.action).split()
        minutes = int(count) * {"min": 1, "h": 60}[unit]
        assert row.rule == rule.split()[0] and minutes <= most_minutes[rule], (folder, row)
        assert rule != "background" or minutes == 1440, (folder, row)
        assert minutes == 0 or minutes >= least_minutes, (folder, row)
        watches += row.action == "watch"
    assert limit - 250 <= watches <= limit and f"Watches: {watches:,} of" in output, output


def import_with_old_dates_is_quiet():
    os.makedirs("site/imported")
    for hour in range(672):
        add_file(f"site/imported/{hour}", time.time() - hour * 3600)

    output, plan = survey("site", "--history=site/history")
    assert plan["."].pace == "quiet", output
    output, plan = survey("site", "--history=site/history")
    assert plan["."].pace == "quiet", output
    output, plan = survey("site", "--dates=modified")
    assert plan["."].pace == "busy", output
    output, plan = survey("site", "--history=site/history", "--dates=modified")
    assert plan["."].pace == "busy", output
    output, plan = survey("site", "--history=site/history")
    assert plan["."].pace == "quiet", output


def days_are_dates_in_the_named_zone():
    if "Asia/Kolkata" not in zoneinfo.available_timezones():
        return

    # Midnight there is at half past an hour in UTC. Each of seven nights has a file on either side.
    os.makedirs("nightly")
    midnight = datetime.datetime.now(zoneinfo.ZoneInfo("Asia/Kolkata")).replace(hour=0, minute=0)
    for night in range(2, 16, 2):
        for minutes in (-5, 5):
            add_file(f"nightly/{night}{minutes:+}", midnight.timestamp() - night * 86400 + minutes * 60)
    os.utime("nightly", (LONG_AGO, LONG_AGO))

    for zone, pace in [("UTC", "occasional"), ("Asia/Kolkata", "busy"), ("UTC", "occasional")]:
        output, plan = survey("nightly", "--dates=modified", "--history=nightly.history", zone=zone)
        assert plan["."].pace == pace, output


def slow_listing_gets_the_only_watch():
    for name in "abc":
        os.makedirs(f"timed/{name}")
        add_file(f"timed/{name}/recent", time.time())
    for n in range(20_000):
        add_file(f"timed/b/{n}", LONG_AGO)

    output, plan = survey("timed", "--limit=1", "--reserve=0", "--scan-load=0.00001", "--dates=modified")
    assert plan[part_of("b", plan)].action == "watch", output


def tree_may_be_deeper_than_a_path_is_long():
    os.mkdir("deep")
    at = os.open("deep", os.O_RDONLY)
    for _ in range(3000):
        os.mkdir("level", dir_fd=at)
        below = os.open("level", os.O_RDONLY, dir_fd=at)
        os.close(at)
        at = below

    try:
        output, _ = survey("deep", "--limit=100", "--history=deep.history")
        assert output.startswith("Surveyed 3,001 folders"), output
    finally:
        subprocess.check_call(["rm", "-r", "deep"])


large_folders = large_tree_is_covered_within_the_limit()
many_rules_are_kept_on_a_large_tree(large_folders, 1, need_watches={"watch"})
many_rules_are_kept_on_a_large_tree(large_folders, 20, need_watches={"watch", "within 20m"})
import_with_old_dates_is_quiet()
days_are_dates_in_the_named_zone()
slow_listing_gets_the_only_watch()
tree_may_be_deeper_than_a_path_is_long()
