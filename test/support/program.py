"""Runs the built program, $PROGRAM, on a job."""
import os
import subprocess
from decimal import Decimal

from .jobs import cut_positions
from .reports import read_report
from .units import mm


class Refused(Exception):
    """The program ended with exit code 2 and this message."""


def ways_tried(job):
    if job.full_length or not cut_positions(job):
        return "at full length"
    where = "anywhere" if job.cut_at is None else f"at {mm(job.cut_at)} mm"
    return f"at full length, or cut in two {where}"


def write_files(job):
    with open("log", "w") as file:
        for index, (position, corners) in enumerate(job.log):
            either_way = corners[::-1] if index % 3 == 1 else corners
            file.write(f"{mm(position)}: {' '.join(f'{mm(x)},{mm(y)}' for x, y in either_way)}\n")
    with open("prices", "w") as file:
        file.write("thickness,width,min_length,price_per_meter\n")
        for *sizes, per_meter in job.prices:
            file.write(f"{','.join(map(mm, sizes))},{Decimal(per_meter) / 100}\n")


def run(job, *options):
    """Returns the report, or None if it says that no board can be sawn in the job's ways."""
    write_files(job)
    command = [os.environ["PROGRAM"], "log", "--prices", "prices", "--kerf", mm(job.kerf)]
    command += ["--step", str(job.step), *["--full-length"] * job.full_length, *options]
    if job.lengths:
        command += ["--lengths", ",".join(map(mm, job.lengths)), "--trim", mm(job.trim)]
    if job.cut_at is not None:
        command += ["--cut-at", mm(job.cut_at)]
    done = subprocess.run(command, capture_output=True, text=True)
    if done.returncode == 2 and not done.stdout:
        raise Refused(done.stderr)
    assert done.returncode == 0, done.stderr
    text = done.stdout
    if text.startswith("No board"):
        assert text == f"No board on the price list can be sawn from this log {ways_tried(job)}.\n"
        return None
    return read_report(job, text)
