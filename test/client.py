"""Starts the built server and talks to it, for the scripts here and in slow/."""
import os
import socket
import subprocess

PAINTER = "painter-token-0123456789"
DESIGNER = "designer-token-0123456789"
PORT = int(os.environ["PORT"])


def longest_names(prefix, count):
    """Returns different names of 64 bytes each, in sorted order."""
    return [f"{prefix}{i:06}".ljust(64, "x") for i in range(count)]


def start_server(**settings):
    """Returns the process once it's listening, or has exited."""
    env = {**os.environ, "PAINTERS": f"ken:{PAINTER}", "DESIGNERS": f"michiyo:{DESIGNER}", **settings}
    command = [os.environ["PROGRAM"], "--listen", f"127.0.0.1:{PORT}"]
    server = subprocess.Popen(command, env=env, stdout=subprocess.PIPE)
    server.stdout.readline()
    return server


class Client:
    def __init__(self, token):
        self.socket = socket.create_connection(("127.0.0.1", PORT), timeout=120)
        self.replies = self.socket.makefile(encoding="utf-8")
        self.greeting = self.ask(f"LOGIN {token}")

    def send(self, *requests):
        self.socket.sendall("".join(f"{request}\n" for request in requests).encode())

    def receive(self):
        """Returns the lines of the next reply."""
        first = self.replies.readline().rstrip("\n")
        count = int(first.split()[1]) if first.startswith("LIST") else 0
        return [first] + [self.replies.readline().rstrip("\n") for _ in range(count)]

    def ask(self, *requests):
        """Expects each request to be accepted, and returns the last reply."""
        for request in requests:
            self.send(request)
            reply = self.receive()
            assert reply[0].startswith(("OK", "LIST")), (request[:200], reply)
        return reply
