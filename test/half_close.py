#!/usr/bin/env python3
"""A client that closes its sending side still gets its reply, unless it was waiting."""
import socket
import time

from harness import MEMBERS, Client, Server


def send_and_close(line, pause):
    """Returns all that the server sends before it closes the connection."""
    member = Client("MEMBER", MEMBERS[0])
    member.socket.sendall(f"{line}\n".encode())
    time.sleep(pause)
    member.socket.shutdown(socket.SHUT_WR)
    return member.input.read().decode()


if __name__ == "__main__":
    with Server():
        reply = send_and_close("REQUEST 5 m v 8x6", pause=0)
        assert send_and_close("INBOX 30", pause=1) == ""

        [line] = Client("MEMBER", MEMBERS[0]).listing("LIST")
        job, rest = line.split(" ", 1)
        assert reply == f"OK {job}\n" and rest == "queued 5 5 m v 8x6"
