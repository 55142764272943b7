#!/usr/bin/env python3
"""Fills the built server's memory, and checks that members can still fetch and make room."""
import random
import time

from harness import MAX_PICTURE_SIZE, MEMBERS, STRIPES, Client, Server
from harness import fill, gradient, sign_in_members


def fill_memory(fillers):
    """Requests new figures until even the smallest is refused."""
    for range_count in [1_000, 100, 0]:
        fill(fillers, " ".join(gradient()[:range_count]))


def make_room_in_full_store():
    ann, bob = Client("MEMBER", MEMBERS[0]), Client("MEMBER", MEMBERS[1])
    renderer = Client("RENDERER", "gpu")
    fillers = sign_in_members(MEMBERS[2:])
    jobs = []
    for structure in ["done", "slow"]:
        [job] = {member.ask(f"REQUEST 9 {structure} front 8x6") for member in [ann, bob]}
        assert renderer.ask("TAKE").startswith(job)
        jobs.append(job)
    done, slow = jobs
    renderer.ask(f"DELIVER {done} 3", b"png")

    # The jobs are shared, so most of these rewrite a row and don't remove one.
    for client, command in [
        (renderer, f"RENEW {slow} 1"),
        (bob, f"CANCEL {slow}"),
        (ann, f"CONFIRM {done}"),
        (bob, f"CONFIRM {done}"),
    ]:
        fill_memory(fillers)
        client.ask(command)

    assert ann.listing("LIST") == [f"{slow} rendering 9 9 slow front 8x6"]
    assert bob.listing("LIST") == []

    # Giving up requests makes room for new ones.
    for filler in fillers:
        for job in filler.job_ids():
            filler.ask(f"CANCEL {job}")
    bob.ask("REQUEST 5 another front 8x6")


def keep_largest_picture(structure, picture, names):
    """Returns the id of a finished job that these members share."""
    request = f"REQUEST 5 {structure} front 8x6 {STRIPES}"
    [job] = {Client("MEMBER", name).ask(request) for name in names}
    Client("RENDERER", "gpu").ask(f"DELIVER {job} {len(picture)}", picture)
    return job


def serve_others_beside_slow_readers(job, picture):
    """A reply that's waiting to be read mustn't hold the memory that other clients need."""
    replies = {
        f"FETCH {job}": f"OK {len(picture)}\n".encode() + picture,
        f"SHOW {job}": f"OK kept front 8x6 {STRIPES}\n".encode(),
        "LIST": f"OK 1\n{job} ready 5 5 kept front 8x6\n".encode(),
        "INBOX": f"OK 1\n{job} ready kept front 8x6 {len(picture)}\n".encode(),
    }
    readers = [(Client("MEMBER", MEMBERS[0]), command) for command in list(replies) * 10]
    for reader, command in readers:
        reader.socket.sendall(f"{command}\n".encode())
    for reader, command in readers:
        assert reader.input.peek(2).startswith(b"OK"), command

    bob, small = Client("MEMBER", MEMBERS[1]), picture[: 1 << 20]
    other = bob.ask("REQUEST 5 other front 8x6")
    Client("RENDERER", "gpu").ask(f"DELIVER {other} {len(small)}", small)
    assert bob.fetch(other) == small

    for reader, command in readers:
        assert reader.input.read(len(replies[command])) == replies[command], command


def collect_from_full_store(jobs, picture):
    """Collecting pictures and giving them up is how members make room, so it mustn't need any."""
    members = sign_in_members(MEMBERS[1:3])
    fillers = sign_in_members(MEMBERS[3:])
    for command, job in jobs.items():
        for member in members:  # The first leaves a shared job, and the second removes it.
            fill_memory(fillers)
            assert member.fetch(job) == picture
            member.ask(f"{command} {job}")
            assert member.send(f"FETCH {job}") == "ERR missing"


def leave_during_fetch(jobs, picture):
    """The only requester leaves from a second connection, while memory is full."""
    reader, other = Client("MEMBER", MEMBERS[1]), Client("MEMBER", MEMBERS[1])
    fillers = sign_in_members(MEMBERS[3:])
    for command, job in jobs.items():
        fill_memory(fillers)
        assert reader.ask(f"FETCH {job}") == str(len(picture))
        other.ask(f"{command} {job}")
        assert job not in other.job_ids()
        assert other.send(f"FETCH {job}") == "ERR missing"

        time.sleep(2)  # A picture that nobody was fetching would have gone by now.
        assert reader.input.read(len(picture)) == picture
        assert reader.send(f"FETCH {job}") == "ERR missing"


def main():
    with Server("--data", "small", STET_MEMORY="64M"):
        make_room_in_full_store()

    # Saving the largest picture takes more memory than the next server has.
    picture = random.randbytes(MAX_PICTURE_SIZE)
    with Server("--data", "kept"):
        job = keep_largest_picture("kept", picture, MEMBERS[:1])
        shared = {
            command: keep_largest_picture(command, picture, MEMBERS[1:3])
            for command in ["CANCEL", "CONFIRM"]
        }
        unshared = {
            command: keep_largest_picture(f"{command}-alone", picture, MEMBERS[1:2])
            for command in ["CANCEL", "CONFIRM"]
        }

    with Server("--data", "kept", STET_MEMORY="128M"):
        serve_others_beside_slow_readers(job, picture)
        collect_from_full_store(shared, picture)
        leave_during_fetch(unshared, picture)


if __name__ == "__main__":
    main()
