#!/usr/bin/env python3
"""Pastes README.md's example into bash, and checks what its comments say."""
import json
import os
import pathlib
import subprocess

TOP = pathlib.Path(__file__).resolve().parent.parent


def run_example():
    """Returns the latest reply to each call, by its method and path."""
    example = (TOP / "README.md").read_text("utf-8").split("```bash\n")[1].split("```")[0]
    os.symlink(TOP / "kit", "kit")
    os.mkdir("tmp")
    os.symlink(os.environ["PROGRAM"], "tmp/main")
    env = {**os.environ, "TMPDIR": os.getcwd()}
    bash = subprocess.run(["bash"], input=example.encode(), env=env, stdout=subprocess.PIPE)
    output = bash.stdout.decode()
    assert bash.returncode == 0 and '"error"' not in output, output
    lines = output.splitlines()
    return {call[2:]: json.loads(reply) for call, reply in zip(lines[::2], lines[1::2])}


def main():
    replies = run_example()
    first, second = replies["POST /loans"]["due"], replies["GET /loans/1"]["due"]
    assert (first["id"], second["id"]) == (1, 2)
    assert replies["POST /readers/3/requests"]["pickup"] == first

    lines = replies["GET /trips/1/packing-list"]["lines"]
    assert [(line["action"], line["reader"]) for line in lines] == [
        ("collect", "Elle"),
        ("pass_on", "Niila"),
    ]

    [delayed] = replies["POST /visits/1/cancel"]["delayed_requests"]
    assert (delayed["reader_id"], delayed["pickup"]) == (3, second)


main()
