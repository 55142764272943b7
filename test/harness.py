"""What the scripts share: the built server, a client for it, and figures to fill it with.

The test runner starts each script in an empty folder, and sets PROGRAM and PORT.
"""
import itertools
import os
import socket
import subprocess

PORT = int(os.environ["PORT"])
MEMBERS = [f"member{i}" for i in range(50)]
MAX_PICTURE_SIZE = 32 << 20
MAX_RANGES = 5_000
FILLER_NUMBERS = itertools.count()


def token_of(name):
    return f"secret-token-of-{name}"


class Server:
    def __init__(self, *flags, **variables):
        self.flags = flags
        self.variables = variables

    def __enter__(self):
        tokens = {
            "MEMBERS": ",".join(f"{name}:{token_of(name)}" for name in MEMBERS),
            "RENDERERS": f"gpu:{token_of('gpu')}",
        }
        command = [os.environ["PROGRAM"], "--listen", f"127.0.0.1:{PORT}", *self.flags]
        variables = os.environ | tokens | self.variables
        self.process = subprocess.Popen(command, env=variables, stdout=subprocess.PIPE)
        has_started = self.process.stdout.readline().startswith(b"listening on")
        assert has_started, f"the server exited with {self.process.wait()}"
        return self.process

    def __exit__(self, *_):
        self.process.kill()
        self.process.wait()


class Client:
    def __init__(self, role, name):
        self.name = name
        self.socket = socket.create_connection(("127.0.0.1", PORT), timeout=60)
        self.input = self.socket.makefile("rb")
        assert self.ask(f"{role} {token_of(name)}") == name

    def read_line(self):
        return self.input.readline().decode().rstrip("\n")

    def send(self, line, body=b""):
        self.socket.sendall(line.encode() + b"\n" + body)
        return self.read_line()

    def ask(self, line, body=b""):
        """Returns what follows OK in the reply."""
        reply = self.send(line, body)
        assert reply.startswith("OK"), f"{line[:60]} gave {reply!r}"
        return reply[3:]

    def listing(self, command):
        return [self.read_line() for _ in range(int(self.ask(command)))]

    def job_ids(self):
        return [line.split()[0] for line in self.listing("LIST")]

    def fetch(self, job):
        return self.input.read(int(self.ask(f"FETCH {job}")))


def sign_in_members(names):
    return [Client("MEMBER", name) for name in names]


def gradient():
    """Returns the most ranges that a request may have, in standard form."""
    return [f"{3 * i}..{3 * i + 1}=#{i:06x}" for i in range(MAX_RANGES)]


def most_detailed(first_chain, first_residue):
    """Returns ranges whose standard form has 10,000, in 102 chains."""
    chains = [f"{first_chain + i}:*=#f00" for i in range(100)]
    spots = [f"{first_residue + 2 * i}=#00f" for i in range(98)]
    return " ".join(chains + spots + ["X,Y:1=#0f0"])


STRIPES = " ".join(gradient())
FINEST = most_detailed(1, 2)

# It's as detailed as FINEST, and its long chains and numbers make the longest reply.
WORDIEST = most_detailed(1_000, -999_999_000)

# Its standard form has 9,999 ranges, in 4,999 chains.
CHAINED = " ".join([f"{chain}:*=#f00" for chain in range(1, 5_000)] + ["5=#00f"])


def fill(members, ranges, sharer_count=1):
    """Asks for new figures until ERR busy, and returns the ids that each member got, by name.

    The members take turns, so that memory runs out before anyone's quota does. Each figure is
    asked for by `sharer_count` of them.
    """
    jobs = {member.name: [] for member in members}
    for number in FILLER_NUMBERS:
        for turn in range(number * sharer_count, (number + 1) * sharer_count):
            member = members[turn % len(members)]
            reply = member.send(f"REQUEST 0 filler{number} front 8x6 {ranges}")
            if not reply.startswith("OK"):
                assert reply == "ERR busy", reply
                return jobs
            jobs[member.name].append(reply[3:])
