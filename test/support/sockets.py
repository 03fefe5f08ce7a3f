"""Wraps a demo caller's socket, to lose or change what passes through it."""
import collections

ALL = 10**9


class SocketWrapper:
    def __init__(self, socket):
        self.socket = socket

    def __getattr__(self, name):
        return getattr(self.socket, name)


class LossySocket(SocketWrapper):
    """Loses as many datagrams with each verb as it's told to, in either direction."""

    def __init__(self, socket, **losses):
        super().__init__(socket)
        self.losses = collections.Counter(losses)

    def loses(self, datagram):
        verb = datagram.decode().partition(" ")[0]
        self.losses[verb] -= 1
        return self.losses[verb] >= 0

    def sendto(self, datagram, destination):
        if not self.loses(datagram):
            self.socket.sendto(datagram, destination)

    def recvfrom(self, size):
        datagram, sender = self.socket.recvfrom(size)
        return b"" if self.loses(datagram) else datagram, sender
