#!/usr/bin/env python3
"""Starts the built server on data that an earlier build saved.

earlier_data.tar.gz was left by the build at 85c91f6. Ann asked for a, b, c and d. Bob joined c, and
resized his request. A renderer delivered a and took b. Ann confirmed two other pictures, and the
server was killed before it had removed them.
"""
import pathlib
import tarfile

from harness import MEMBERS, Client, Server, sign_in_members

A = "06647b8e51b3906ac7a0b9526e3cd20d"
B = "06647b8e51b3910bb38cfbee04fa5e4d"
C = "06647b8e51b7785672066f7fee9decfe"
D = "06647b8e51b7799d37ec6e06cafade65"
RESIZED = "06647b8e51bf4891fffe5e78e6000568"


def expect_saved_requests():
    ann, bob = sign_in_members(MEMBERS[:2])

    # This comes first, since the lease that was saved has ended by now.
    assert Client("RENDERER", "gpu").send(f"RENEW {B} 1") == "OK 600"
    assert ann.listing("LIST") == [
        f"{A} ready 5 5 a v 8x6",
        f"{B} rendering 5 5 b v 8x6",
        f"{C} queued 5 5 c v 8x6",
        f"{D} queued 5 5 d v 8x6",
    ]
    assert bob.listing("LIST") == [f"{RESIZED} queued 5 5 c v 16x12"]
    assert ann.fetch(A) == bytes(i % 251 for i in range(200_000))


def expect_saved_order():
    renderer = Client("RENDERER", "gpu")
    for job, figure in [(C, "c v 8x6"), (RESIZED, "c v 16x12"), (D, "d v 8x6")]:
        assert renderer.ask("TAKE") == f"{job} 1 600 {figure}"
    assert renderer.send("TAKE") == "NONE"


def join_saved_job():
    """A new request goes by the age of the job that it joins, so it's ahead of a later one."""
    member = Client("MEMBER", MEMBERS[2])
    assert [member.ask(f"REQUEST 5 {name} v 8x6") for name in "dc"] == [D, C]
    assert member.job_ids() == [C, D]


if __name__ == "__main__":
    with tarfile.open(pathlib.Path(__file__).with_suffix(".tar.gz")) as archive:
        archive.extractall()

    with Server():
        expect_saved_requests()
        join_saved_job()

    # This build has now saved some of those jobs again.
    with Server():
        expect_saved_requests()
        expect_saved_order()
