#!/usr/bin/env python3
"""Plans a survey that's at both size limits, and checks that a slip in its units writes nothing."""
import json
import os
import shutil
import subprocess


def run(survey):
    with open("survey.json", "w") as file:
        json.dump(survey, file)
    command = [os.environ["PROGRAM"], "survey.json", "plan", "--replace"]
    return subprocess.run(command, capture_output=True, text=True)


def expect_refusal(survey, problem):
    done = run(survey)
    message = f"preplot: this survey {problem}; check that its spacings are in metres\n"
    assert (done.returncode, done.stdout, done.stderr) == (2, "", message), done
    assert os.listdir(".") == ["survey.json"]


# 100,000 lines of 200 points.
largest = {
    "name": "Largest", "heading": 0, "line_spacing": 1, "point_spacing": 1, "cable_length": 100,
    "boundary": [[0, 0], [100_000, 0], [100_000, 199], [0, 199]],
}
expect_refusal({**largest, "point_spacing": 0.001}, "has more than 20,000,000 points")
expect_refusal({**largest, "line_spacing": 0.001}, "is more than 100,000 lines wide")

for options in {}, {"run_out": 100_000_000, "either_way": True}, {"decimals": 0}:
    done = run({**largest, **options})
    assert done.stdout == "Largest: 100,000 lines, 20,000,000 points, 0 m² uncovered (0.00%)\n", done
    assert len(os.listdir("plan/points")) == 100_000
    shutil.rmtree("plan")
