"""Speaks to the server for many numbered callers at each socket."""
import socket

from .server import HOST, PORT

BATCH = 50  # requests in flight, which is few enough that no socket's buffer overflows
MOVED = 10**12


def open_socket_at(host, port=0):
    client = socket.socket(socket.AF_INET, socket.SOCK_DGRAM)
    client.bind((host, port))
    client.settimeout(10)
    return client


def exchange(sender, requests, receiver=None, position=0):
    for request in requests:
        sender.sendto(request, (HOST, PORT + position))
    return [(receiver or sender).recv(2048) for _ in requests]


def id_of(number):
    return b"%032x" % number


def ask_of(n, stamps, name_size, local=b"-"):
    """Caller 2n asks for caller 2n + 1, and the other way round."""
    return b"ask %s %0*d %0*d %s %s" % (id_of(n), name_size, n, name_size, n ^ 1, local, stamps)


def move_of(n, old_stamp, stamps, local=b"-"):
    """Caller MOVED + n takes the place of caller n."""
    return b"move %s %s %s %s %s" % (id_of(MOVED + n), id_of(n), old_stamp, local, stamps)


def probe(clients, numbers):
    """Returns each caller's stamps, from a probe of the server's nth port by the nth socket."""
    stamps = {id_of(n): [] for n in numbers}
    for position, client in enumerate(clients):
        probes = [(b"probe " + id_of(n)).ljust(256) for n in numbers]
        for words in map(bytes.split, exchange(client, probes, position=position)):
            stamps[words[1]].append(words[3])
    return {n: b" ".join(stamps[id_of(n)]) for n in numbers}


def receive_all(client):
    client.setblocking(False)
    try:
        while True:
            client.recv(2048)
    except BlockingIOError:
        client.settimeout(10)


def verbs(replies):
    return {reply.split()[0] for reply in replies}
