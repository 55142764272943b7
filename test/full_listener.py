#!/usr/bin/env python3
"""Leaves the built server no room for another connection."""
import socket

from harness import MEMBERS, PORT, Client, Server, token_of

CROWD_SIZE = 200  # A server with 64 MB has room for at most 128 connections.


def connect_and_send(text):
    connection = socket.create_connection(("127.0.0.1", PORT), timeout=60)
    connection.sendall(text.encode())
    return connection


def sign_in_among_strangers():
    """Connections that never sign in can't keep anyone out, or put anyone out."""
    member = Client("MEMBER", MEMBERS[0])
    strangers = [connect_and_send("MEMBER ") for _ in range(CROWD_SIZE)]
    assert Client("RENDERER", "gpu").send("TAKE") == "NONE"
    assert member.listing("LIST") == []
    for stranger in strangers:
        stranger.close()


def turn_newcomer_away():
    """Those who have signed in keep their places."""
    renderer, crowd, reply = Client("RENDERER", "gpu"), [], b"OK"
    while reply.startswith(b"OK") and len(crowd) < CROWD_SIZE:
        crowd.append(connect_and_send(f"MEMBER {token_of(MEMBERS[0])}\n"))
        reply = crowd[-1].recv(100)
    assert reply == b"ERR busy\n", reply
    assert renderer.send("TAKE") == "NONE"


if __name__ == "__main__":
    with Server(STET_MEMORY="64M"):
        sign_in_among_strangers()
        turn_newcomer_away()
