#!/usr/bin/env python3
"""Fills a disk of 4,000 MB, deletes 1,000 MB, and backs up 500 MB, with and without a kill. That
takes minutes, so the gate doesn't run this. Run it in an empty folder, with the built server in
PROGRAM, the built client in CLIENT and a free port in PORT."""
import hashlib
import os
import random
import shutil
import subprocess
import time

from small_disk import SmallDisk

MB = 1 << 20
TOKEN = "0123456789abcdef"
ADDRESS = f"127.0.0.1:{os.environ['PORT']}"
ENVIRONMENT = {**os.environ, "TOKENS": f"ann:{TOKEN}", "BACKUP_TOKEN": TOKEN}
disk = SmallDisk("data", 4000 * MB)


def start_server():
    command = [os.environ["PROGRAM"], "--listen", ADDRESS, "--data", "data"]
    with open("server.log", "a") as log:
        server = disk.start(command, env=ENVIRONMENT, stdout=subprocess.PIPE, stderr=log)
    assert server.stdout.readline().startswith(b"listening")
    return server


def client(*arguments):
    command = [os.environ["CLIENT"], "--server", ADDRESS, *arguments]
    return subprocess.run(command, env=ENVIRONMENT, capture_output=True, text=True)


def digest(path):
    with open(path, "rb") as file:
        return hashlib.file_digest(file, "sha256").digest()


def back_up(megabytes, digests):
    """Returns whether a new file fit, and if so records its digest under its snapshot's id."""
    with open("new/file", "wb") as file:
        for _ in range(megabytes):
            file.write(random.randbytes(MB))
    result = client("backup", "daily", "new")
    if result.returncode == 0:
        digests[result.stdout.split()[1].rstrip(":")] = digest("new/file")
    else:
        assert result.stderr == "error: the server is out of space\n", result.stderr
    return result.returncode == 0


def check(is_killed):
    server = start_server()
    try:
        digests = {}
        while back_up(250, digests):
            pass
        assert client("delete", "1", "2", "3", "4").stdout == f"freed {1000 * MB} bytes\n"
        if is_killed:
            time.sleep(8)
            server.kill()
            server.wait()
            server = start_server()

        # The files have shrunk once they have little but the chunks and the reserve.
        started = time.monotonic()
        stored = int(client("list").stdout.split()[-5])
        while disk.used() > stored + 400 * MB:
            assert time.monotonic() - started < 600, "the space didn't come back"
            time.sleep(1)
        print(f"the files shrank in {time.monotonic() - started:.0f} s")

        assert back_up(500, digests), "the server is still full"
        for snapshot, expected in list(digests.items())[4:]:
            assert client("restore", snapshot, "--into", "copy").returncode == 0
            assert digest("copy/file") == expected
            shutil.rmtree("copy")
    finally:
        server.kill()
        server.wait()
        shutil.rmtree("data")


os.mkdir("new")
check(is_killed=False)
check(is_killed=True)
