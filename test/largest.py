#!/usr/bin/env python3
"""Sends the largest requests that the protocol allows, from several laptops at once, to a server
that has 512 MB of memory."""
import hashlib
import os
import socket
import subprocess
from concurrent.futures import ThreadPoolExecutor

PAGE_ENTRIES = 1000
CHUNK_SIZE = 256 << 10
PATH_SIZE = 4096
NAME_SIZE = 255
IDS = 1000
TOKEN = "0123456789abcdef"
PORT = int(os.environ["PORT"])
FILLER = os.urandom(CHUNK_SIZE - 8)


class Laptop:
    def __init__(self):
        self.stream = socket.create_connection(("127.0.0.1", PORT), timeout=120).makefile("rwb")
        assert self.ask(f"LOGIN {TOKEN}") == "OK"

    def read_line(self):
        self.stream.flush()
        return self.stream.readline().decode().rstrip("\n")

    def ask(self, *lines):
        self.stream.write("".join(f"{line}\n" for line in lines).encode())
        return self.read_line()

    def ask_about(self, word, backups):
        line = self.ask(f"{word} {len(backups)}", *backups)
        while line == "WAIT":
            line = self.read_line()
        return line

    def back_up(self, pages, numbers):
        """`numbers` has the number of the chunk that each CHUNK line names."""
        backup = int(self.ask("BEGIN largest").removeprefix("OK "))
        for page in pages:
            count = int(self.ask(f"ADD {len(page)}", *page).removeprefix("NEED "))
            for line in [self.read_line() for _ in range(count)]:
                self.stream.write(chunk(numbers[line]))
            assert self.read_line() == "OK"
        assert self.ask("FINISH") == "OK"
        return backup

    def check_restore(self, backup, entries, numbers):
        line = self.ask(f"RESTORE {backup}")
        for expected in entries:
            assert line == expected
            if line in numbers:
                assert self.stream.read(CHUNK_SIZE) == chunk(numbers[line])
            line = self.read_line()
        assert line == "OK"


def chunk(number):
    return number.to_bytes(8, "big") + FILLER


def round_trip(pages, numbers):
    laptop = Laptop()
    backup = laptop.back_up(pages, numbers)
    laptop.check_restore(backup, sum(pages, []), numbers)
    return backup


def large_chunks(first, count):
    numbers = {
        f"CHUNK {hashlib.sha256(chunk(number)).hexdigest()} {CHUNK_SIZE}": number
        for number in range(first, first + count)
    }
    return round_trip([["FILE 644 large", *numbers]], numbers)


def long_paths():
    sizes = [NAME_SIZE] * 15 + [NAME_SIZE - 4]
    assert sum(sizes) + len(sizes) + 4 == PATH_SIZE
    names = ["%FF" * size for size in sizes]
    folders = [f"FOLDER 755 {'/'.join(names[:depth + 1])}" for depth in range(len(names))]
    paths = ["/".join([*names, f"{number:04}"]) for number in range(PAGE_ENTRIES)]
    page = [f"FILE 644 {path}" for path in paths]
    backup = round_trip([folders, page], {})

    laptop = Laptop()
    choices = [f"ONLY {path}" for path in paths[1:]] + [f"EXCEPT {paths[0]}"]
    with_sizes = [line for entry in page[1:] for line in (entry, "SIZE 0")]
    for request, lines in [("PICK", folders + page[1:]), ("FILES", with_sizes)]:
        first = laptop.ask(f"{request} {backup} {len(choices)}", *choices)
        assert [first, *(laptop.read_line() for _ in lines)] == [*lines, "OK"]

    count = int(laptop.ask("VERSIONS", paths[-1]).removeprefix("OK "))
    assert backup in [int(laptop.read_line().split()[0]) for _ in range(count)]
    return backup


def most_ids(pool):
    """Each backup shares a chunk with the one before it, and another with the one after."""
    backups = list(pool.map(lambda first: large_chunks(first, 2), range(IDS)))
    laptop = Laptop()
    for word in ["FREES", "CLEAR"]:
        meanwhile = pool.submit(large_chunks, 2 * IDS, 10)
        assert laptop.ask_about(word, backups) == f"OK {(IDS + 1) * CHUNK_SIZE}"
        assert laptop.ask(f"DELETE {meanwhile.result()}") == f"OK {10 * CHUNK_SIZE}"
    assert laptop.ask("LIST") == "OK 0 0"


server = subprocess.Popen(
    [os.environ["PROGRAM"], "--listen", f"127.0.0.1:{PORT}", "--data", "data"],
    env={**os.environ, "TOKENS": f"ann:{TOKEN}", "STET_MEMORY": str(512 << 20)},
    stdout=subprocess.PIPE,
)
try:
    assert server.stdout.readline().startswith(b"listening")
    with ThreadPoolExecutor(12) as pool:
        jobs = [pool.submit(large_chunks, 0, PAGE_ENTRIES - 1)]
        jobs += [pool.submit(large_chunks, 950 + 20 * laptop, 60) for laptop in range(8)]
        jobs += [pool.submit(long_paths) for _ in range(3)]
        backups = [job.result() for job in jobs]

        # Repeats have the server read back twice as much as it has memory, all at once.
        backups += pool.map(lambda _: large_chunks(0, PAGE_ENTRIES - 1), range(4))
        freed = pool.map(lambda backup: Laptop().ask(f"DELETE {backup}"), backups)

        # Chunks 0 to 1149 were stored, and just one deletion is credited with each.
        assert sum(int(reply.removeprefix("OK ")) for reply in freed) == 1150 * CHUNK_SIZE
        assert Laptop().ask("LIST") == "OK 0 0"

        most_ids(pool)
finally:
    server.kill()
    server.wait()
