"""Runs a program as if one folder were on a small disk of its own, without mounting anything. A
seccomp filter hands over the calls that take or report space. It's for Linux on x86-64."""
import contextlib
import ctypes
import errno
import fcntl
import os
import select
import socket
import struct
import subprocess
import threading

PWRITE, FSTATFS, FALLOCATE, SECCOMP = 18, 138, 285, 317
RECEIVE, SEND = 0xC0502100, 0xC0182101  # SECCOMP_IOCTL_NOTIF_RECV and _SEND
BLOCK = 4096
libc = ctypes.CDLL(None, use_errno=True)


def hand_over_calls(channel):
    """Runs in the child, and sends the parent a descriptor on which those calls arrive."""
    calls = [PWRITE, FSTATFS, FALLOCATE]
    steps = [(0x20, 0, 0, 0)]  # Load the call's number.
    steps += [(0x15, len(calls) - at, 0, call) for at, call in enumerate(calls)]
    steps += [(0x06, 0, 0, 0x7FFF0000), (0x06, 0, 0, 0x7FC00000)]  # Allow it, or hand it over.
    code = ctypes.create_string_buffer(b"".join(struct.pack("HBBI", *step) for step in steps))
    libc.prctl(38, 1, 0, 0, 0)  # PR_SET_NO_NEW_PRIVS
    listener = libc.syscall(SECCOMP, 1, 8, struct.pack("HP", len(steps), ctypes.addressof(code)))
    socket.send_fds(channel, [b"."], [listener])


class SmallDisk:
    def __init__(self, folder, size):
        self.folder, self.size = os.path.abspath(folder), size
        self.surely_free = 0  # so that most writes needn't add up the files' sizes

    def used(self, pid=None):
        """A file that's removed takes space until it's closed."""
        paths = [f"{top}/{name}" for top, _, names in os.walk(self.folder) for name in names]
        for number in os.listdir(f"/proc/{pid}/fd") if pid else []:
            with contextlib.suppress(OSError):
                target = os.readlink(f"/proc/{pid}/fd/{number}")
                if target.startswith(self.folder) and target.endswith(" (deleted)"):
                    paths.append(f"/proc/{pid}/fd/{number}")
        sizes = {}
        for path in paths:
            with contextlib.suppress(OSError):
                stat = os.stat(path)
                sizes[stat.st_ino] = stat.st_blocks * 512
        return sum(sizes.values())

    def start(self, command, **options):
        ours, theirs = socket.socketpair()
        process = subprocess.Popen(command, preexec_fn=lambda: hand_over_calls(theirs), **options)
        [listener] = socket.recv_fds(ours, 1, 1)[1]
        threading.Thread(target=self.serve, args=(listener,), daemon=True).start()
        return process

    def serve(self, listener):
        poll = select.poll()
        poll.register(listener, select.POLLIN)
        while poll.poll()[0][1] & select.POLLIN:
            with contextlib.suppress(OSError):  # The program may be killed at any time.
                request = bytearray(80)
                fcntl.ioctl(listener, RECEIVE, request)
                ticket, pid, _, call, _, _, *arguments = struct.unpack("QIIiIQ6Q", request)
                error = self.answer(pid, call, arguments)
                reply = (0, 1) if error is None else (-error, 0)
                fcntl.ioctl(listener, SEND, struct.pack("QqiI", ticket, 0, *reply))
        os.close(listener)

    def answer(self, pid, call, arguments):
        """Returns the call's errno, or None to let the system make it."""
        file = f"/proc/{pid}/fd/{arguments[0]}"
        if not os.readlink(file).startswith(self.folder):
            return None
        if call == FSTATFS:
            free = max(self.size - self.used(pid), 0) // BLOCK
            fields = [0xEF53, BLOCK, self.size // BLOCK, free, free, 1 << 20, 1 << 20, 0, 255, BLOCK]
            answer = struct.pack("10Q40x", *fields)
            with open(f"/proc/{pid}/mem", "r+b", buffering=0) as memory:
                os.pwrite(memory.fileno(), answer, arguments[1])
            return 0
        end = arguments[2] + arguments[3]  # Both calls have an offset and a length there.
        needed = max(end - os.stat(file).st_blocks * 512, 0)
        if needed + BLOCK > self.surely_free:
            self.surely_free = max(self.size - self.used(pid), 0)
        if needed > self.surely_free:
            return errno.ENOSPC
        self.surely_free -= needed + BLOCK
        return None
