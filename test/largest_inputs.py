#!/usr/bin/env python3
"""Runs the built server on real sockets, with the largest inputs."""
import random
import time
import timeit
from concurrent.futures import ThreadPoolExecutor

from harness import MAX_PICTURE_SIZE, MAX_RANGES, MEMBERS, STRIPES, WORDIEST, Client, Server
from harness import gradient, sign_in_members

MAX_LINE_SIZE = 128 << 10
MAX_REQUESTS = 1_000
ALL = "-999999999..999999999"


def as_each_member(act, names=MEMBERS):
    """Has the members act at the same time, and returns their results."""
    with ThreadPoolExecutor(len(names)) as pool:
        return list(pool.map(lambda name: act(Client("MEMBER", name)), names))


def share_largest_picture(picture):
    def request_shuffled(member):
        ranges = random.sample(gradient(), MAX_RANGES)
        return member.ask(f"REQUEST 5 1ubq front 32768x32768 {' '.join(ranges)}")

    [job] = set(as_each_member(request_shuffled))
    renderer = Client("RENDERER", "gpu")
    assert renderer.ask("TAKE") == f"{job} 1 600 1UBQ front 32768x32768 {STRIPES}"
    assert renderer.send("TAKE") == "NONE"
    renderer.ask(f"DELIVER {job} {len(picture)}", picture)
    return job


def collect_picture(job, picture):
    def collect(member):
        assert member.fetch(job) == picture
        member.ask(f"CONFIRM {job}")
        assert member.listing("LIST") == []

    as_each_member(collect, MEMBERS[1:])
    collect(Client("MEMBER", MEMBERS[0]))


def fill_quota():
    member = Client("MEMBER", MEMBERS[0])
    for i in range(MAX_REQUESTS):
        member.ask(f"REQUEST {i % 10} model{i} front 8x6 1..{i + 1}=#fff")
    assert member.send("REQUEST 5 another front 8x6") == "ERR quota"
    assert len(member.listing("LIST")) == MAX_REQUESTS

    renderer = Client("RENDERER", "gpu")
    for i in sorted(range(MAX_REQUESTS), key=lambda i: -(i % 10)):
        job, _, _, structure, *_ = renderer.ask("TAKE").split()
        assert structure == f"model{i}"
        renderer.ask(f"DELIVER {job} 3", b"png")
    assert len(member.listing("INBOX")) == MAX_REQUESTS


def list_detailed_figures():
    """A list has no colors in it, and the server's one core mustn't spend any time on them."""

    def time_list(name, ranges):
        member = Client("MEMBER", name)
        for i in range(100):
            member.ask(f"REQUEST 0 {name}-{i} front 8x6 {ranges}")
        return min(timeit.repeat(lambda: member.listing("LIST"), number=1, repeat=200))

    plain = time_list(MEMBERS[2], "")
    detailed = time_list(MEMBERS[3], STRIPES)
    assert detailed < 3 * plain, f"LIST took {detailed / plain:.0f} times as long"


def costly_requests():
    """Returns the ranges that take the most work, each with its standard form or its refusal."""
    chains = [f"{chain}:*=#f00" for chain in range(1, 2_501)]
    stripes = [f"{residue}=#00f" for residue in range(2, 5_000, 2)]
    few = [f"{chain}:1=#f00" for chain in sorted(map(str, range(2_500)))]
    spots = [f"{chain}:1=#f00" for chain in sorted(map(str, range(MAX_RANGES)))]
    one_chain = [f"A:{span}" for span in gradient()]
    return [
        (chains + stripes, "ERR detail"),
        (chains + stripes + ["*=#ccc"], f"{ALL}=#cccccc"),
        (stripes + chains[:1] * 2_500, " ".join(map(spelled_out, stripes + chains[:1]))),
        (stripes + few, " ".join(map(spelled_out, stripes + few))),
        (spots, " ".join(map(spelled_out, spots))),
        (one_chain, " ".join(one_chain)),
        (["A," * 60_000 + "A:1=#f00"], "ERR arguments"),
    ]


def spelled_out(short):
    """Returns the standard form of a red or blue range that's one number or a star."""
    target, color = short.split("=")
    chain, colon, number = target.rpartition(":")
    numbers = ALL if number == "*" else f"{number}..{number}"
    return f"{chain}{colon}{numbers}={'#ff0000' if color == '#f00' else '#0000ff'}"


def answer_costly_requests():
    """Each is answered within two seconds, and other members are served meanwhile."""
    member, bystander = Client("MEMBER", MEMBERS[4]), Client("MEMBER", MEMBERS[5])
    for ranges, expected in costly_requests():
        start = time.monotonic()
        member.socket.sendall(f"REQUEST 5 4HHB front 8x6 {' '.join(ranges)}\n".encode())
        assert bystander.listing("LIST") == []
        reply = member.read_line()
        assert time.monotonic() - start < 2, ranges[0]
        if reply.startswith("OK"):
            reply = member.ask(f"SHOW {reply[3:]}").removeprefix("4HHB front 8x6 ")
        assert reply == expected, ranges[0]


def list_during_costly_requests():
    """A short command doesn't wait its turn behind long ones, even if they take every thread."""
    ranges = [f"{2 * i}=#00f" for i in range(2_500)] + [f"{i}:1=#f00" for i in range(2_500)]
    members = sign_in_members(MEMBERS[10:])
    bystander = Client("MEMBER", MEMBERS[5])
    start = time.monotonic()
    for member in members:
        member.socket.sendall(f"REQUEST 0 4HHB side 8x6 {' '.join(ranges)}\n".encode())

    waits = []
    for member in members:
        waits.append(timeit.timeit(lambda: bystander.listing("LIST"), number=1))
        assert member.read_line().startswith("OK ")
    assert sum(waits) < (time.monotonic() - start) / 3, f"the LISTs took {sum(waits):.2f} s"


def render_most_detailed_figure():
    member, renderer = Client("MEMBER", MEMBERS[6]), Client("RENDERER", "gpu")
    job = member.ask(f"REQUEST 9 4HHB front 8x6 {WORDIEST}")
    figure = member.ask(f"SHOW {job}")
    assert len(figure.split()) == 3 + 10_000
    assert renderer.ask("TAKE CHAINS") == f"{job} 1 600 {figure}"


def resize_most_detailed_figure():
    """Many members resize it at once, each to a size of their own, and then all to one size."""
    members = sign_in_members(MEMBERS[2:])
    jobs = [member.ask(f"REQUEST 0 4HHB top 8x6 {WORDIEST}") for member in members]
    ranges = members[0].ask(f"SHOW {jobs[0]}").split()[3:]
    assert len(ranges) == 10_000

    for sizes in [[f"{1_600 + i}x1200" for i in range(len(members))], ["8x6"] * len(members)]:
        start = time.monotonic()
        for member, job, size in zip(members, jobs, sizes):
            member.socket.sendall(f"RESIZE {job} {size}\n".encode())
        jobs = [member.read_line().removeprefix("OK ") for member in members]
        assert time.monotonic() - start < 2
        assert len(set(jobs)) == len(set(sizes))
        for member, job, size in zip(members, jobs, sizes):
            assert member.ask(f"SHOW {job}").split() == ["4HHB", "top", size, *ranges]


def send_longest_line():
    member = Client("MEMBER", MEMBERS[1])
    assert member.send("LIST".ljust(MAX_LINE_SIZE)) == "OK 0"
    assert member.send("LIST".ljust(MAX_LINE_SIZE + 1)) == "ERR long"


def main():
    picture = random.randbytes(MAX_PICTURE_SIZE)
    with Server():
        job = share_largest_picture(picture)

    # The first server was killed, so this one has only what was saved.
    with Server() as process:
        collect_picture(job, picture)
        fill_quota()
        list_detailed_figures()
        answer_costly_requests()
        list_during_costly_requests()
        render_most_detailed_figure()
        resize_most_detailed_figure()
        send_longest_line()
        process.terminate()
        assert process.wait(timeout=10) == 0


if __name__ == "__main__":
    main()
