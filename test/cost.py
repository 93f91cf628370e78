# Measures Stet code with `stet eval --cost`, for the scripts in this folder. The counts are the
# same on every run, however busy the host is.

import json
import subprocess


# Runs the statements once for each combination of their `each` choices. The result maps a tuple of
# those choices, as they're written, to that run's "work" or "peak_bytes".
def cost_by_case(measure, *statements):
    command = ["stet", "eval", "coresets.stet", "--cost", "--json", "; ".join(statements)]
    [report] = json.loads(subprocess.check_output(command))["lines"]
    assert all(run["ending"] == "finished" for run in report["cases"]), report
    return {tuple(run["choices"]): run[measure] for run in report["cases"]}
