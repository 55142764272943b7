#!/usr/bin/env python3
"""Runs the built server on real sockets, with the largest inputs, and with its memory full.

The test runner starts this in an empty folder, and sets PROGRAM and PORT.
"""
import itertools
import os
import random
import socket
import subprocess
import timeit
from concurrent.futures import ThreadPoolExecutor

PORT = int(os.environ["PORT"])
MEMBERS = [f"member{i}" for i in range(50)]
MAX_LINE_SIZE = 128 << 10
MAX_PICTURE_SIZE = 32 << 20
MAX_RANGES = 5_000
MAX_REQUESTS = 1_000
FILLER_NUMBERS = itertools.count()


def token_of(name):
    return f"secret-token-of-{name}"


class Server:
    def __init__(self, *flags, **variables):
        self.flags = flags
        self.variables = variables

    def __enter__(self):
        tokens = {
            "MEMBERS": ",".join(f"{name}:{token_of(name)}" for name in MEMBERS),
            "RENDERERS": f"gpu:{token_of('gpu')}",
        }
        command = [os.environ["PROGRAM"], "--listen", f"127.0.0.1:{PORT}", *self.flags]
        variables = os.environ | tokens | self.variables
        self.process = subprocess.Popen(command, env=variables, stdout=subprocess.PIPE)
        assert self.process.stdout.readline().startswith(b"listening on")
        return self.process

    def __exit__(self, *_):
        self.process.kill()
        self.process.wait()


class Client:
    def __init__(self, role, name):
        self.socket = socket.create_connection(("127.0.0.1", PORT), timeout=60)
        self.input = self.socket.makefile("rb")
        assert self.ask(f"{role} {token_of(name)}") == name

    def read_line(self):
        return self.input.readline().decode().rstrip("\n")

    def send(self, line, body=b""):
        self.socket.sendall(line.encode() + b"\n" + body)
        return self.read_line()

    def ask(self, line, body=b""):
        """Returns what follows OK in the reply."""
        reply = self.send(line, body)
        assert reply.startswith("OK"), f"{line[:60]} gave {reply!r}"
        return reply[3:]

    def listing(self, command):
        return [self.read_line() for _ in range(int(self.ask(command)))]

    def fetch(self, job):
        return self.input.read(int(self.ask(f"FETCH {job}")))


def as_each_member(act, names=MEMBERS):
    """Has the members act at the same time, and returns their results."""
    with ThreadPoolExecutor(len(names)) as pool:
        return list(pool.map(lambda name: act(Client("MEMBER", name)), names))


def gradient():
    """Returns the most ranges that a request may have, in standard form."""
    return [f"{3 * i}..{3 * i + 1}=#{i:06x}" for i in range(MAX_RANGES)]


def share_largest_picture(picture):
    def request_shuffled(member):
        ranges = random.sample(gradient(), MAX_RANGES)
        return member.ask(f"REQUEST 5 1ubq front 32768x32768 {' '.join(ranges)}")

    [job] = set(as_each_member(request_shuffled))
    renderer = Client("RENDERER", "gpu")
    assert renderer.ask("TAKE") == f"{job} 1 600 1UBQ front 32768x32768 {' '.join(gradient())}"
    assert renderer.send("TAKE") == "NONE"
    renderer.ask(f"DELIVER {job} {len(picture)}", picture)
    return job


def collect_picture(job, picture):
    def collect(member):
        assert member.fetch(job) == picture
        member.ask(f"CONFIRM {job}")
        assert member.listing("LIST") == []

    as_each_member(collect, MEMBERS[1:])
    collect(Client("MEMBER", MEMBERS[0]))


def fill_quota():
    member = Client("MEMBER", MEMBERS[0])
    for i in range(MAX_REQUESTS):
        member.ask(f"REQUEST {i % 10} model{i} front 8x6 1..{i + 1}=#fff")
    assert member.send("REQUEST 5 another front 8x6") == "ERR quota"
    assert len(member.listing("LIST")) == MAX_REQUESTS

    renderer = Client("RENDERER", "gpu")
    for i in sorted(range(MAX_REQUESTS), key=lambda i: -(i % 10)):
        job, _, _, structure, *_ = renderer.ask("TAKE").split()
        assert structure == f"model{i}"
        renderer.ask(f"DELIVER {job} 3", b"png")
    assert len(member.listing("INBOX")) == MAX_REQUESTS


def list_detailed_figures():
    """A list has no colors in it, and the server's one core mustn't spend any time on them."""

    def time_list(name, ranges):
        member = Client("MEMBER", name)
        for i in range(100):
            member.ask(f"REQUEST 0 {name}-{i} front 8x6 {ranges}")
        return min(timeit.repeat(lambda: member.listing("LIST"), number=1, repeat=200))

    plain = time_list(MEMBERS[2], "")
    detailed = time_list(MEMBERS[3], " ".join(gradient()))
    assert detailed < 3 * plain, f"LIST took {detailed / plain:.0f} times as long"


def send_longest_line():
    member = Client("MEMBER", MEMBERS[1])
    assert member.send("LIST".ljust(MAX_LINE_SIZE)) == "OK 0"
    assert member.send("LIST".ljust(MAX_LINE_SIZE + 1)) == "ERR long"


def fill_memory(fillers):
    """Requests new figures until even the smallest is refused.

    The fillers take turns, so that memory runs out before anyone's quota does.
    """
    for range_count in [1_000, 100, 0]:
        ranges = " ".join(gradient()[:range_count])
        for number in FILLER_NUMBERS:
            filler = fillers[number % len(fillers)]
            reply = filler.send(f"REQUEST 0 filler{number} front 8x6 {ranges}")
            if not reply.startswith("OK"):
                assert reply == "ERR busy", reply
                break


def make_room_in_full_store():
    ann, bob = Client("MEMBER", MEMBERS[0]), Client("MEMBER", MEMBERS[1])
    renderer = Client("RENDERER", "gpu")
    fillers = [Client("MEMBER", name) for name in MEMBERS[2:]]
    jobs = []
    for structure in ["done", "slow"]:
        [job] = {member.ask(f"REQUEST 9 {structure} front 8x6") for member in [ann, bob]}
        assert renderer.ask("TAKE").startswith(job)
        jobs.append(job)
    done, slow = jobs
    renderer.ask(f"DELIVER {done} 3", b"png")

    # The jobs are shared, so most of these rewrite a row and don't remove one.
    for client, command in [
        (renderer, f"RENEW {slow} 1"),
        (bob, f"CANCEL {slow}"),
        (ann, f"CONFIRM {done}"),
        (bob, f"CONFIRM {done}"),
    ]:
        fill_memory(fillers)
        client.ask(command)

    assert ann.listing("LIST") == [f"{slow} rendering 9 9 slow front 8x6"]
    assert bob.listing("LIST") == []

    # Giving up requests makes room for new ones.
    for filler in fillers:
        for line in filler.listing("LIST"):
            filler.ask(f"CANCEL {line.split()[0]}")
    bob.ask("REQUEST 5 another front 8x6")


def main():
    picture = random.randbytes(MAX_PICTURE_SIZE)
    with Server():
        job = share_largest_picture(picture)

    # The first server was killed, so this one has only what was saved.
    with Server() as process:
        collect_picture(job, picture)
        fill_quota()
        list_detailed_figures()
        send_longest_line()
        process.terminate()
        assert process.wait(timeout=10) == 0

    with Server("--data", "small", STET_MEMORY="64M"):
        make_room_in_full_store()


if __name__ == "__main__":
    main()
