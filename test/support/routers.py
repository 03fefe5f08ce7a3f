"""Sockets for demo callers, as if behind routers whose ports are on loopback addresses."""
import select
import socket

# Whether a port that has written to `destination` lets in a datagram from `sender`.
FILTERS = {
    "by port": lambda destination, sender: destination == sender,
    "by host": lambda destination, sender: destination[0] == sender[0],
    "open": lambda destination, sender: True,
}


class SocketBehindRouter:
    """Takes the router's next port for each new destination."""

    def __init__(self, host, ports, filtering="by port"):
        self.host, self.ports, self.sockets, self.timeout = host, ports, {}, None
        self.lets_in = FILTERS[filtering]

    def open(self, destination):
        if destination not in self.sockets:
            self.sockets[destination] = socket.socket(socket.AF_INET, socket.SOCK_DGRAM)
            self.sockets[destination].bind((self.host, next(self.ports)))
        return self.sockets[destination]

    def sendto(self, datagram, destination):
        self.open(destination).sendto(datagram, destination)

    def recvfrom(self, size):
        ready, _, _ = select.select(self.sockets.values(), [], [], self.timeout)
        if not ready:
            raise socket.timeout
        datagram, sender = ready[0].recvfrom(size)
        written_to = [destination for destination, used in self.sockets.items() if used is ready[0]]
        return datagram if any(self.lets_in(each, sender) for each in written_to) else b"", sender

    def settimeout(self, timeout):
        self.timeout = timeout

    def getsockname(self):
        return "0.0.0.0", 7


class SocketBehindFixedRouter(SocketBehindRouter):
    """Keeps one port for all destinations."""

    def open(self, destination):
        shared = next(iter(self.sockets.values()), None) or super().open(destination)
        return self.sockets.setdefault(destination, shared)
