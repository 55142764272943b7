#!/usr/bin/env python3
"""Delivers large pictures to a built server whose memory is limited.

slow/memory.py runs the cases that take longer.
"""
import random
from concurrent.futures import ThreadPoolExecutor

from harness import CHAINED, FINEST, MAX_PICTURE_SIZE, MEMBERS, Client, Server, fill


def advised_limit(detailed_count):
    """Returns the limit that README.md advises for this many of the most detailed figures."""
    return f"{400 + 2 * detailed_count}M"


def deliver(renderer, job, picture):
    """Returns whether it was accepted. Otherwise it has to get ERR busy."""
    reply = renderer.send(f"DELIVER {job} {len(picture)}", picture)
    assert reply in ["OK", "ERR busy"], reply
    return reply == "OK"


def deliver_at_once(pictures):
    """Has a renderer for each job, which sends its picture again afterward if it's refused."""
    renderers = [Client("RENDERER", "gpu") for _ in pictures]
    with ThreadPoolExecutor(len(pictures)) as pool:
        accepted = list(pool.map(deliver, renderers, pictures, pictures.values()))
    for renderer, job, was_accepted in zip(renderers, pictures, accepted):
        assert was_accepted or deliver(renderer, job, pictures[job])
    expect_pictures(pictures)


def expect_pictures(pictures):
    ann = Client("MEMBER", MEMBERS[0])
    for job, picture in pictures.items():
        assert ann.fetch(job) == picture


def largest_pictures(jobs):
    return {job: random.randbytes(MAX_PICTURE_SIZE) for job in jobs}


def request_jobs(count, ranges):
    ann = Client("MEMBER", MEMBERS[0])
    return [ann.ask(f"REQUEST 0 m{i} front 8x6 {ranges}") for i in range(count)]


def deliver_at_advised_limit(count):
    def deliver_alone(job):
        pictures = largest_pictures([job])
        assert deliver(Client("RENDERER", "gpu"), job, pictures[job])
        expect_pictures(pictures)

    server = Server("--data", f"advised-{count}", STET_MEMORY=advised_limit(count))
    with server:
        jobs = request_jobs(count, CHAINED)
        deliver_alone(jobs[0])
    with server:
        deliver_alone(jobs[1])
        deliver_at_once(largest_pictures(jobs[2:6]))


def overlap_with_room_for_one():
    with Server("--data", "overlap", STET_MEMORY="301M"):
        deliver_at_once(largest_pictures(request_jobs(4, "")))


def lose_room_during_delivery():
    """Members fill the server while a picture is arriving, and then make room again."""
    picture = random.randbytes(12 << 20)
    with Server("--data", "crowded", STET_MEMORY="128M"):
        [job], renderer = request_jobs(1, ""), Client("RENDERER", "gpu")
        renderer.socket.sendall(f"DELIVER {job} {len(picture)}\n".encode() + picture[:-1])
        member = Client("MEMBER", MEMBERS[1])
        fillers = fill([member], FINEST)[member.name]
        renderer.socket.sendall(picture[-1:])
        assert renderer.read_line() == "ERR busy"

        # Now it's refused from the start. It still matters whether anyone wants it.
        assert not deliver(renderer, job, picture)
        assert renderer.send(f"DELIVER {'0' * 32} {len(picture)}", picture) == "ERR missing"
        assert deliver(renderer, fillers[0], b"png")
        assert renderer.send(f"DELIVER {fillers[0]} {len(picture)}", picture) == "ERR finished"

        for filler in fillers:
            member.ask(f"CANCEL {filler}")
        assert deliver(renderer, job, picture)
        expect_pictures({job: picture})


def deliver_with_any_memory(seed):
    """Whatever the limit, the jobs and the sizes, a delivery is saved whole or gets ERR busy.

    One that's alone gets the same answer after a restart, and its connection can be used again.
    """
    draw = random.Random(seed)
    megabytes = draw.randint(64, 400)
    job_count = max(12, int(megabytes * draw.uniform(0, 1.5)))  # 1.5 for each MB nearly fills it.
    sizes = [draw.randint(1, min(megabytes << 17, MAX_PICTURE_SIZE)) for _ in range(4)]
    print(f"seed {seed}: {megabytes}M, {job_count} jobs, pictures of {sizes}", flush=True)
    kept = {}

    def deliver_next(renderer, size):
        job, picture = jobs.pop(), random.randbytes(size)
        if deliver(renderer, job, picture):
            kept[job] = picture
        return job in kept

    def deliver_in_turn():
        renderer = Client("RENDERER", "gpu")
        return [deliver_next(renderer, size) for size in sizes]

    server = Server("--data", f"any-{seed}", STET_MEMORY=f"{megabytes}M")
    with server:
        jobs = request_jobs(job_count, FINEST)
        accepted = deliver_in_turn()
    with server, ThreadPoolExecutor(len(sizes)) as pool:
        assert deliver_in_turn() == accepted
        list(pool.map(lambda size: deliver_next(Client("RENDERER", "gpu"), size), sizes))
    with server:
        expect_pictures(kept)
        assert len(Client("MEMBER", MEMBERS[0]).listing("INBOX")) == len(kept)


def main():
    deliver_at_advised_limit(200)
    overlap_with_room_for_one()
    lose_room_during_delivery()
    for seed in range(2):
        deliver_with_any_memory(seed)


if __name__ == "__main__":
    main()
