"""Runs the built program, $PROGRAM, for the other scripts."""
import os
import re
import subprocess
from collections import namedtuple

# What's above the table of words, that table, and the list of faults.
Report = namedtuple("Report", "summary table faults")


def report_on(recording, options, cores=None):
    """Saves a recording's bytes as a file, and returns the program's report on it."""
    with open("recording", "wb") as file:
        file.write(recording)

    command = [os.environ["PROGRAM"], "recording", *options.split()]
    environment = {**os.environ, "STET_CORES": str(cores)} if cores else None
    text = subprocess.check_output(command, env=environment, text=True)
    return Report(*re.split(r"\nWORDS\n|\nFAULTS\n", text))
