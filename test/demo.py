#!/usr/bin/env python3
# Runs the README's demo, and compares what it prints with demo/report.txt.
import json
import os
import pathlib
import subprocess
import sys

demo = pathlib.Path(__file__).resolve().parent.parent / "demo"
sys.dont_write_bytecode = True
sys.path.insert(0, str(demo))
import serve

url = serve.start(json.loads((demo / "data.json").read_bytes()), int(os.environ["PORT"]))
done = subprocess.run(
    [os.environ["PROGRAM"], demo / "job.json"], capture_output=True, timeout=60,
    env={**os.environ, "CATALOG_URL": url, "DISTRIBUTOR_URL": url})
assert (done.returncode, done.stderr) == (1, b""), done
assert done.stdout == (demo / "report.txt").read_bytes(), done.stdout.decode()
