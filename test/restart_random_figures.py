#!/usr/bin/env python3
"""However a server was filled, a restart changes neither what it has nor what it can do.

The figures are drawn at random, from a few seeds here and from more in slow/memory.py.
"""
import random

from harness import MEMBERS, Client, Server, fill, sign_in_members

SEEDS = range(3, 7)


def draw_count(draw, most):
    """Favors counts that are just past a power of two, where a list wastes the most room."""
    power = 1 << draw.randrange(most.bit_length())
    return min(draw.choice([power + 1, power + 1, draw.randint(power, 2 * power)]), most)


def draw_ranges(draw):
    """Returns up to 4,900 chains, each of which is cut into the same number of ranges."""
    chain_count = draw.choice([0, draw_count(draw, 4_900)])
    pieces = draw_count(draw, min(600, 10_000 // (chain_count + 1)))
    chains = ",".join(map(str, range(chain_count)))
    whole = [f"{chains}:0..{2 * pieces - 2}=#f00"] if chains else []
    return " ".join(whole + [f"{2 * i + 1}=#00f" for i in range(pieces - 1)])


def try_each_command(job, structure, ranges):
    """Returns which commands were refused, and leaves the server as full as it was."""
    member, renderer = Client("MEMBER", MEMBERS[0]), Client("RENDERER", "gpu")
    refused = []

    def is_accepted(client, line, body=b""):
        reply = client.send(line, body)
        if not reply.startswith("OK"):
            assert reply == "ERR busy", f"{line[:60]} gave {reply!r}"
            refused.append(line.split()[0])
        return reply.startswith("OK")

    if is_accepted(member, f"REQUEST 0 another front 8x6 {ranges}"):
        member.ask(f"CANCEL {member.job_ids()[-1]}")

    member.ask(f"SHOW {job}")
    if is_accepted(member, f"REQUEST 9 {structure} front 8x6 {ranges}"):
        if is_accepted(renderer, "TAKE CHAINS"):
            renderer.ask(f"RENEW {job} 1")
        if is_accepted(renderer, f"DELIVER {job} 3", b"png"):
            assert member.fetch(job) == b"png"
    return refused


def lists():
    return [Client("MEMBER", name).listing("LIST") for name in MEMBERS]


def fill_and_restart(seed):
    draw = random.Random(seed)
    ranges, sharer_count = draw_ranges(draw), draw.choice([1, 1, 3, 20])
    print(f"seed {seed}: {sharer_count} members for each job", flush=True)
    server = Server("--data", f"filled-{seed}", STET_MEMORY="64M")
    with server:
        owner = Client("MEMBER", MEMBERS[0])
        first, second = [owner.ask(f"REQUEST 0 {name} front 8x6 {ranges}") for name in "ab"]
        fill(sign_in_members(MEMBERS[1:]), ranges, sharer_count)
        refused, acknowledged = try_each_command(first, "a", ranges), lists()

    with server:
        assert lists() == acknowledged
        assert try_each_command(second, "b", ranges) == refused
        for name in MEMBERS:
            member = Client("MEMBER", name)
            for job in member.job_ids():
                member.ask(f"CANCEL {job}")
        member.ask(f"REQUEST 0 another front 8x6 {ranges}")


if __name__ == "__main__":
    for seed in SEEDS:
        fill_and_restart(seed)
