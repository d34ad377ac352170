#!/usr/bin/env python3
"""Runs the built broker with a follower on a slow link, while trips flood 500 ponds.

It's in Python because Stet can't set the size of a socket's receive buffer.
"""
import os
import socket
import subprocess
import time
from concurrent.futures import ThreadPoolExecutor

PONDS = [f"pond-{i}" for i in range(500)]
READS_PER_SECOND = 10
READ_SIZE = 200


def token_of(name):
    return f"{name}-0123456789abcdef"


def token_list(names):
    return ",".join(f"{name}:{token_of(name)}" for name in names)


class Client:
    def __init__(self, port, kind, name, receive_buffer=None):
        self.socket = socket.socket()
        self.socket.settimeout(30)
        if receive_buffer:
            self.socket.setsockopt(socket.SOL_SOCKET, socket.SO_RCVBUF, receive_buffer)
            self.socket.setsockopt(socket.IPPROTO_TCP, socket.TCP_MAXSEG, 1400)
        self.socket.connect(("127.0.0.1", port))
        self.received = ""
        self.ask([f"{kind} {token_of(name)}"], replies=1)

    def send(self, lines):
        self.socket.sendall("".join(f"{line}\n" for line in lines).encode())

    def read(self, size=1 << 16):
        data = self.socket.recv(size)
        assert data, "the broker hung up"
        self.received += data.decode()

    def ask(self, lines, replies):
        """Sends the lines, and discards that many replies."""
        self.send(lines)
        while self.received.count("\n") < replies:
            self.read()
        assert "error" not in self.received, self.received
        self.received = ""

    def read_slowly(self, seconds, until=lambda: False):
        """Time is counted in reads, so that a busy machine only makes the link slower."""
        for _ in range(seconds * READS_PER_SECOND):
            if until():
                return
            self.read(READ_SIZE)
            time.sleep(1 / READS_PER_SECOND)

    def ponds_with_bob_coming(self):
        lines = [line.split() for line in self.received.split("\n")[:-1]]
        last = {words[1]: (words[2], words[-1]) for words in lines if words[0] == "cover"}
        return [pond for pond in PONDS if last.get(pond) == ("coming", "by=bob")]


def flood(port, pings):
    ann = Client(port, "worker", "ann")
    ann.ask([f"subscribe {pond} 3 25" for pond in PONDS], replies=2 * len(PONDS))
    south = Client(port, "probe", "south")
    south.ask(["oxygen 6"], replies=1)
    cat = Client(port, "worker", "cat", receive_buffer=4096)
    cat.ask(["subscribe south 3 25"], replies=2)
    cat.ask(["follow"], replies=len(PONDS) + 3)

    trips = [f"going {pond} 20" for pond in PONDS] * 16
    Client(port, "worker", "bob").ask(trips, replies=len(trips))
    cat.read_slowly(19)
    cat.send(["ping"] * pings)
    cat.read_slowly(1)
    south.ask(["oxygen 1"], replies=1)
    cat.read_slowly(15, until=lambda: "low south" in cat.received)
    assert "low south" in cat.received, f"with {pings} pings, the warning took over 15 seconds"
    assert cat.received.split("\n").count("ok") == pings

    while cat.ponds_with_bob_coming() != PONDS:
        cat.read()


def run(port, pings):
    tokens = {
        "PROBE_TOKENS": token_list(["north", "south"] + PONDS),
        "WORKER_TOKENS": token_list(["ann", "bob", "cat"]),
    }
    command = [os.environ["PROGRAM"], f"--listen=127.0.0.1:{port}", "--silence=30m"]
    with subprocess.Popen(command, env=os.environ | tokens, stdout=subprocess.PIPE) as broker:
        try:
            assert broker.stdout.readline(), "the broker didn't start"
            flood(port, pings)
        finally:
            broker.kill()


first_port = int(os.environ["PORT"])
with ThreadPoolExecutor() as pool:
    list(pool.map(run, range(first_port, first_port + 3), [0, 1, 20]))
