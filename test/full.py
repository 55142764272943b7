#!/usr/bin/env python3
"""Runs the built server with its memory full."""
import itertools

from harness import MEMBERS, Client, Server, gradient

FILLER_NUMBERS = itertools.count()


def fill_memory(fillers):
    """Requests new figures until even the smallest is refused.

    The fillers take turns, so that memory runs out before anyone's quota does.
    """
    for range_count in [1_000, 100, 0]:
        ranges = " ".join(gradient()[:range_count])
        for number in FILLER_NUMBERS:
            filler = fillers[number % len(fillers)]
            reply = filler.send(f"REQUEST 0 filler{number} front 8x6 {ranges}")
            if not reply.startswith("OK"):
                assert reply == "ERR busy", reply
                break


def make_room_in_full_store():
    ann, bob = Client("MEMBER", MEMBERS[0]), Client("MEMBER", MEMBERS[1])
    renderer = Client("RENDERER", "gpu")
    fillers = [Client("MEMBER", name) for name in MEMBERS[2:]]
    jobs = []
    for structure in ["done", "slow"]:
        [job] = {member.ask(f"REQUEST 9 {structure} front 8x6") for member in [ann, bob]}
        assert renderer.ask("TAKE").startswith(job)
        jobs.append(job)
    done, slow = jobs
    renderer.ask(f"DELIVER {done} 3", b"png")

    # The jobs are shared, so most of these rewrite a row and don't remove one.
    for client, command in [
        (renderer, f"RENEW {slow} 1"),
        (bob, f"CANCEL {slow}"),
        (ann, f"CONFIRM {done}"),
        (bob, f"CONFIRM {done}"),
    ]:
        fill_memory(fillers)
        client.ask(command)

    assert ann.listing("LIST") == [f"{slow} rendering 9 9 slow front 8x6"]
    assert bob.listing("LIST") == []

    # Giving up requests makes room for new ones.
    for filler in fillers:
        for line in filler.listing("LIST"):
            filler.ask(f"CANCEL {line.split()[0]}")
    bob.ask("REQUEST 5 another front 8x6")


def main():
    with Server("--data", "small", STET_MEMORY="64M"):
        make_room_in_full_store()


if __name__ == "__main__":
    main()
