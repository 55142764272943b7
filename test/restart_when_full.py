#!/usr/bin/env python3
"""Fills the built server's memory, and starts it again under the same limit.

slow/memory.py runs the cases that take longer.
"""
import random
import signal
import time
from concurrent.futures import ThreadPoolExecutor

from harness import CHAINED, FINEST, MEMBERS, STRIPES, Client, Server, fill, sign_in_members

ANN, FILLERS = MEMBERS[0], MEMBERS[1:11]


def cancel_after_restart(limit, at_least, stop_signal):
    server = Server("--data", f"stripes-{limit}-{stop_signal.name}", STET_MEMORY=limit)
    with server as process:
        jobs = fill(sign_in_members(FILLERS), STRIPES)
        assert sum(map(len, jobs.values())) >= at_least
        process.send_signal(stop_signal)
        process.wait()

    with server:
        for name, ids in jobs.items():
            member = Client("MEMBER", name)
            assert member.job_ids() == ids
            for job in ids:
                member.ask(f"CANCEL {job}")
        member.ask(f"REQUEST 0 another front 8x6 {STRIPES}")


def work_after_restart(limit, at_least, lease):
    server = Server("--data", f"finest-{limit}", "--lease", str(lease), STET_MEMORY=limit)
    picture = random.randbytes(1 << 20)
    with server as process:
        ann, renderer = Client("MEMBER", ANN), Client("RENDERER", "gpu")
        a0, a1, a2, a3 = [ann.ask(f"REQUEST 9 a{i} front 8x6 {FINEST}") for i in range(4)]
        figure = ann.ask(f"SHOW {a0}")
        for job in [a0, a1, a2]:
            renderer.ask(f"DELIVER {job} {len(picture)}", picture)
        jobs = fill(sign_in_members(FILLERS), FINEST)
        assert sum(map(len, jobs.values())) >= at_least
        assert renderer.ask("TAKE CHAINS").startswith(f"{a3} 1 ")
        process.terminate()
        process.wait()

    with server:
        ann, renderer = Client("MEMBER", ANN), Client("RENDERER", "gpu")
        assert ann.ask(f"SHOW {a0}") == figure and len(figure.split()) == 3 + 10_000
        assert ann.fetch(a0) == picture
        ann.ask(f"CONFIRM {a0}")
        ann.ask(f"CANCEL {a1}")
        renderer.ask(f"RENEW {a3} 1")
        time.sleep(1.5 * lease)
        assert ann.listing("LIST") == [
            f"{a2} ready 9 9 a2 front 8x6",
            f"{a3} queued 9 9 a3 front 8x6",
        ]
        assert renderer.ask("TAKE CHAINS").startswith(f"{a3} 2 ")


def answer_crowd_when_full():
    """Detailed requests that arrive together would take more memory than a full server has left."""
    chains = ",".join(map(str, range(100)))
    short_line = " ".join([f"{chains}:*=#f00"] + [f"{2 * i}=#00f" for i in range(80)])
    server = Server("--data", "crowd", STET_MEMORY="64M")
    with server:
        ann = Client("MEMBER", ANN)
        job = ann.ask(f"REQUEST 0 m0 front 8x6 {FINEST}")
        fill([ann], FINEST)
    with server:
        crowd = sign_in_members([ANN] * 120)
        for ranges in [FINEST, CHAINED, short_line]:
            request, show = f"REQUEST 1 m0 front 8x6 {ranges}", f"SHOW {job}"
            for turn, member in enumerate(crowd):
                member.socket.sendall(f"{request if turn % 10 else show}\n".encode())
            for member in crowd:
                reply = member.read_line()
                assert reply.startswith("OK") or reply == "ERR busy", reply


def keep_ordinary_requests():
    """Ten members can each use their whole quota on a small server."""

    def use_quota(name):
        member, ranges = Client("MEMBER", name), "1..76=#ccc 71..76=#f00"
        return [member.ask(f"REQUEST 0 {name}-{i} front 8x6 {ranges}") for i in range(1_000)]

    server = Server("--data", "ordinary", STET_MEMORY="128M")
    with server, ThreadPoolExecutor(len(FILLERS)) as pool:
        jobs = list(pool.map(use_quota, FILLERS))
    with server:
        assert [Client("MEMBER", name).job_ids() for name in FILLERS] == jobs


def main():
    cancel_after_restart("128M", 250, signal.SIGKILL)
    work_after_restart("400M", 400, lease=4)
    answer_crowd_when_full()
    keep_ordinary_requests()


if __name__ == "__main__":
    main()
