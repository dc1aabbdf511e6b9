#!/usr/bin/env python3
# README.md's example prints just what the page shows, and leaves an earlier family alone.
import os
import re
import subprocess
from pathlib import Path

from service import OPERATOR, add_family, call, running, skip_without

skip_without("bash", "curl", "jq")

readme = (Path(__file__).parent.parent / "README.md").read_text()


def blocks(language):
    return "".join(re.findall(f"^```{language}\n(.*?)^```$", readme, re.M | re.S))


with running():
    family, tokens = add_family(["Eva", "Ada", "Bo"], "UTC")
    environment = {**os.environ, "OPERATOR_TOKEN": OPERATOR}
    printed = subprocess.check_output(["bash", "-e", "-o", "pipefail", "-c", blocks("bash")], env=environment, text=True)
    assert printed == blocks("text") != "", printed

    for token in tokens:
        assert call(token, "GET", "/shares")["changes"] == []
        for path in ["/schedules", "/visits", "/declines"]:
            assert call(token, "GET", path)["items"] == []
