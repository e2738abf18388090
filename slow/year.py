#!/usr/bin/env python3
"""Times VERSIONS over 365 snapshots of 50,000 files each. Making those takes minutes, so the gate
doesn't run this. Run it in an empty folder, with the built server in PROGRAM and a free port in
PORT."""
import contextlib
import hashlib
import os
import socket
import subprocess
import time

SNAPSHOTS = 365
FILES = 50_000
PAGE_ENTRIES = 1000
VIDEO_CHUNKS = 4200  # about as many as a file of 200 MB has
TOKEN = "0123456789abcdef"
PORT = int(os.environ["PORT"])
CHUNK = f"CHUNK {hashlib.sha256(b'x').hexdigest()} 1\n"


@contextlib.contextmanager
def new_server():
    """Starts the server, and gives a function that sends text and reads a line."""
    server = subprocess.Popen(
        [os.environ["PROGRAM"], "--listen", f"127.0.0.1:{PORT}", "--data", "data"],
        env={**os.environ, "TOKENS": f"ann:{TOKEN}", "STET_MEMORY": str(512 << 20)},
        stdout=subprocess.PIPE,
    )
    try:
        assert server.stdout.readline().startswith(b"listening")
        stream = socket.create_connection(("127.0.0.1", PORT), timeout=120).makefile("rwb")

        def ask(text=""):
            stream.write(text.encode())
            stream.flush()
            return stream.readline().decode().rstrip("\n")

        assert ask(f"LOGIN {TOKEN}\n") == "OK"
        yield ask
    finally:
        server.kill()
        server.wait()


def path_of(number):
    return f"project-{number // 100:03}/quarterly-report-{number:05}.txt"


def requests():
    lines = []
    for number in range(FILES):
        if number % 100 == 0:
            lines.append(f"FOLDER 755 {os.path.dirname(path_of(number))}\n")
        lines.append(f"FILE 644 {path_of(number)}\n")
        lines += [CHUNK] * (VIDEO_CHUNKS if number == FILES // 2 else 1)
    pages = [lines[at : at + PAGE_ENTRIES] for at in range(0, len(lines), PAGE_ENTRIES)]
    return [f"ADD {len(page)}\n{''.join(page)}" for page in pages]


with new_server() as ask:
    listing = requests()
    for backup in range(1, SNAPSHOTS + 1):
        assert ask("BEGIN daily\n") == f"OK {backup}"
        for request in listing:
            if ask(request) == "NEED 1":
                assert (ask(), ask("x")) == (CHUNK.rstrip(), "OK")
            else:
                assert ask() == "OK"
        assert ask("FINISH\n") == "OK"

# A new server has nothing in its cache.
with new_server() as ask:
    sizes = {path_of(0): 1, path_of(FILES // 2): VIDEO_CHUNKS, path_of(FILES - 1): 1, "zebra": None}
    for path, size in sizes.items():
        started = time.monotonic()
        count = int(ask(f"VERSIONS\n{path}\n").removeprefix("OK "))
        rows = [ask().split()[2:] for _ in range(count)]
        seconds = time.monotonic() - started
        print(f"{path}: {seconds:.2f} s")
        assert rows == ([[str(size), "1", "daily"]] * SNAPSHOTS if size else [])
        assert seconds < 10
