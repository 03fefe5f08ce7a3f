"""Sockets for demo callers, as if behind routers whose ports are on loopback addresses."""
import select
import socket


class SocketBehindRouter:
    """Takes the router's next port for each new destination, and lets only that destination in."""

    def __init__(self, host, ports):
        self.host, self.ports, self.sockets, self.timeout = host, ports, {}, None

    def open(self, destination):
        if destination not in self.sockets:
            self.sockets[destination] = socket.socket(socket.AF_INET, socket.SOCK_DGRAM)
            self.sockets[destination].bind((self.host, next(self.ports)))
        return self.sockets[destination]

    def sendto(self, datagram, destination):
        self.open(destination).sendto(datagram, destination)

    def recvfrom(self, size):
        ready, _, _ = select.select(self.sockets.values(), [], [], self.timeout)
        if not ready:
            raise socket.timeout
        datagram, sender = ready[0].recvfrom(size)
        return datagram if self.sockets.get(sender) is ready[0] else b"", sender

    def settimeout(self, timeout):
        self.timeout = timeout

    def getsockname(self):
        return "0.0.0.0", 7


class SocketBehindFixedRouter(SocketBehindRouter):
    """Keeps one port, and lets in only the destinations that it has written to."""

    def open(self, destination):
        shared = next(iter(self.sockets.values()), None) or super().open(destination)
        return self.sockets.setdefault(destination, shared)
