"""What the two speed scripts share. It has no #! line, so it isn't run as a test."""
import json
import math
import os
import resource
import subprocess

# Each survey needs a small part of this. It's processor time, so a busy machine doesn't count.
MAX_SECONDS = 20

# A script goes on after a failure, and reports them all at its end.
failures = []


def limit_time():
    resource.setrlimit(resource.RLIMIT_CPU, (MAX_SECONDS, MAX_SECONDS))


def expect_quick(survey, expected_code=0):
    """Plans a survey into the folder `plan`, and returns whether it ended in time with this code."""
    with open("survey.json", "w") as file:
        file.write(json.dumps(survey))
    command = [os.environ["PROGRAM"], "survey.json", "plan", "--replace"]
    code = subprocess.run(command, preexec_fn=limit_time).returncode
    if code != expected_code:
        failures.append(f"{survey['name']}: {'out of time' if code < 0 else f'exit code {code}'}")
    return code == expected_code


def corner(east, north):
    return [round(east, 3), round(north, 3)]


def coast(edges, start, end, sway=0):
    """The corners of a shore, which winds `sway` metres east and west of the straight way."""
    (east, north), (to_east, to_north) = start, end
    shares = [at / edges for at in range(edges + 1)]
    return [
        corner(east + (to_east - east) * share + sway * math.sin(share * 200), north + (to_north - north) * share)
        for share in shares
    ]
