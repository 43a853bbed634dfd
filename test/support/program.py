"""Runs the built program, $PROGRAM."""
import json
import os
import subprocess

from .checks import check_plan


def checked_plan(request, *options):
    """Returns the program's plan for the request, once it has passed every check."""
    command = [os.environ["PROGRAM"], "--json", *options]
    output = subprocess.run(command, input=json.dumps(request).encode(), stdout=subprocess.PIPE, check=True)
    plan = json.loads(output.stdout)
    check_plan(request, plan)
    return plan
