#!/usr/bin/env python3
"""When the built server's memory is full, only a resize that would add a job is refused."""
from harness import MEMBERS, STRIPES, Server, fill, sign_in_members


def resize_when_full():
    ann, bob = sign_in_members(MEMBERS[:2])
    [shared] = {member.ask(f"REQUEST 5 s v 8x6 {STRIPES}") for member in [ann, bob]}
    own = ann.ask(f"REQUEST 5 t v 8x6 {STRIPES}")
    fill(sign_in_members(MEMBERS[2:]), STRIPES)
    assert ann.send(f"RESIZE {shared} 16x12") == "ERR busy"
    assert ann.listing("LIST") == [f"{shared} queued 5 5 s v 8x6", f"{own} queued 5 5 t v 8x6"]

    t = ann.ask(f"RESIZE {own} 16x12")
    assert ann.ask(f"REQUEST 9 s v 8x6 {STRIPES}") == shared
    bob.ask(f"CANCEL {shared}")
    s = ann.ask(f"RESIZE {shared} 16x12")
    assert ann.listing("LIST") == [f"{s} queued 9 9 s v 16x12", f"{t} queued 5 5 t v 16x12"]


if __name__ == "__main__":
    with Server(STET_MEMORY="128M"):
        resize_when_full()
