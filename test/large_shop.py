#!/usr/bin/env python3
"""Times the built program as it reads a large shop. An editor does that every second, and takes no
keys meanwhile."""
import json, os, resource, string, subprocess

PROGRAM = os.environ["PROGRAM"]
CASE = {sort: 1000 for sort in string.ascii_letters + string.digits + string.punctuation}
FORME = {sort: 2 for sort in string.ascii_lowercase}

os.makedirs("large-shop/jobs/card")
with open("large-shop/jobs/card/copy.json", "w") as file:
    json.dump({"passages": [{"typeface": 1, "text": "ink\n"}]}, file)


def cpu_seconds():
    usage = resource.getrusage(resource.RUSAGE_CHILDREN)
    return usage.ru_utime + usage.ru_stime


def check(faces, jobs, faces_in_job):
    typefaces = [{"number": n, "name": f"Caslon {n}", "pieces": CASE} for n in range(1, faces + 1)]
    standing = []
    for job in range(jobs):
        tied = [{"typeface": (job + n) % faces + 1, "pieces": FORME} for n in range(faces_in_job)]
        standing.append({"job": f"job {job}", "printing": 1, "typefaces": tied})
    with open("large-shop/shop.json", "w") as file:
        json.dump({"typefaces": typefaces, "standing": standing}, file)

    started = cpu_seconds()
    subprocess.run([PROGRAM, "large-shop", "card", "--print"], capture_output=True, check=True)
    taken = cpu_seconds() - started
    print(f"{faces} typefaces, {jobs} jobs standing in {faces_in_job} each: {taken:.2f} s")
    return taken < 0.5


shapes = [(400, 100, 1), (800, 0, 0), (800, 30, 3), (40, 250, 1), (200, 100, 4), (100, 10, 100)]
assert all([check(*shape) for shape in shapes])
