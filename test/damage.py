#!/usr/bin/env python3
"""Flips a bit in a picture on the built server's disk."""
import pathlib
import random
import shutil
import time

from harness import MEMBERS, Client, Server

PICTURE_SIZE = 20 << 20


def flip_bit(folder, marker):
    """Flips a bit in the one place where the store's tables have these bytes. Returns the file."""
    tables = pathlib.Path(folder).glob("store/*.table")
    [path] = [table for table in tables if marker in table.read_bytes()]
    contents = bytearray(path.read_bytes())
    contents[contents.index(marker)] ^= 1
    path.write_bytes(contents)
    return path


def is_cut_off(job):
    try:
        return len(Client("MEMBER", MEMBERS[0]).fetch(job)) < PICTURE_SIZE
    except ConnectionResetError:
        return True


def give_up_damaged_picture(command):
    server = Server("--data", command)
    with server as process:
        ann, renderer = Client("MEMBER", MEMBERS[0]), Client("RENDERER", "gpu")
        jobs = [ann.ask(f"REQUEST 0 p{i} front 8x6") for i in range(6)]
        pictures = [random.randbytes(PICTURE_SIZE) for _ in jobs]
        for job, picture in zip(jobs, pictures):
            renderer.ask(f"DELIVER {job} {len(picture)}", picture)
        time.sleep(3)
        process.terminate()
        process.wait()

    shutil.copytree(command, f"{command}-backup")
    damaged = flip_bit(command, pictures[0][30_000:30_032])
    with server:
        ann = Client("MEMBER", MEMBERS[0])
        assert is_cut_off(jobs[0])
        assert [ann.fetch(job) for job in jobs[1:]] == pictures[1:]

        ann.ask(f"{command} {jobs[0]}")
        assert ann.job_ids() == jobs[1:]
        again = ann.ask("REQUEST 0 p0 front 8x6")
        assert again not in jobs
        assert ann.listing("LIST")[-1] == f"{again} queued 0 0 p0 front 8x6"

    # This is README.md's way to recover. The pictures then leave the disk again.
    shutil.copy(f"{command}-backup/store/{damaged.name}", damaged)
    with server:
        ann = Client("MEMBER", MEMBERS[0])
        assert ann.job_ids() == jobs[1:] + [again]
        for job in jobs[1:]:
            ann.ask(f"CONFIRM {job}")
        deadline = time.monotonic() + 120
        while damaged.exists():
            assert time.monotonic() < deadline, "the pictures stayed on the disk"
            time.sleep(0.5)


if __name__ == "__main__":
    for command in ["CANCEL", "CONFIRM"]:
        give_up_damaged_picture(command)
