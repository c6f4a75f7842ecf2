"""A pretend file network on this machine, to try hand-over against.

    python3 demo/network.py [SECONDS]

Its 40 peers listen on the loopback address, from port 7000. Some are full and some never answer.
They only remember each file's size. It stops by itself, after ten minutes by default.
"""
import asyncio
import hashlib
import json
import random
import sys
import threading
from collections import Counter
from urllib.parse import parse_qs, urlsplit

BUCKET_SIZE = 20


class Peer:
    def __init__(self, number):
        self.id = int.from_bytes(hashlib.sha256(f"peer {number}".encode()).digest(), "big")
        self.hex_id = f"{self.id:064x}"
        self.url = None
        self.known = []
        self.sizes = {}
        self.is_full = False
        self.is_silent = False
        self.calls = Counter()

    def meet(self, others):
        """Fills a Kademlia routing table, which has a bucket for each length of shared prefix."""
        buckets = Counter()
        for other in others:
            bucket = (self.id ^ other.id).bit_length()
            buckets[bucket] += 1
            if other is not self and buckets[bucket] <= BUCKET_SIZE:
                self.known.append(other)

    async def serve(self, reader, writer):
        try:
            while True:
                head = (await reader.readuntil(b"\r\n\r\n")).decode().lower().split("\r\n")
                if self.is_silent:
                    continue
                target = urlsplit(head[0].split()[1])
                headers = dict(line.split(": ", 1) for line in head[1:] if line)
                status, answer = await self.respond(target, headers, reader)
                body = json.dumps(answer).encode()
                writer.write(b"HTTP/1.1 %d -\r\ncontent-length: %d\r\n\r\n%s" % (status, len(body), body))
                await writer.drain()
        except (asyncio.IncompleteReadError, ConnectionError):
            writer.close()

    async def respond(self, target, headers, reader):
        _, question, key = target.path.split("/")
        self.calls[question] += 1
        if question == "nearest":
            count, number = int(parse_qs(target.query)["count"][0]), int(key, 16)
            nearest = sorted(self.known, key=lambda peer: peer.id ^ number)[:count]
            return 200, {"id": self.hex_id, "peers": [{"id": p.hex_id, "url": p.url} for p in nearest]}
        if question == "holds":
            return 200, {"id": self.hex_id, "key": key, "size": self.sizes.get(key)}

        size, digest = int(headers["content-length"]), hashlib.sha256()
        for start in range(0, size, 1 << 20):
            digest.update(await reader.readexactly(min(1 << 20, size - start)))
        if self.is_full:
            return 507, {}
        if digest.hexdigest() != key:
            return 400, {}
        self.sizes[key] = size
        return 201, {}


def start(count, first_port=None, peer_type=Peer):
    """Starts `count` peers in the background, on free ports unless `first_port` is given."""
    loop, rng = asyncio.new_event_loop(), random.Random(1)
    peers = [peer_type(number) for number in range(count)]
    for number, peer in enumerate(peers):
        port = first_port + number if first_port else 0
        server = loop.run_until_complete(asyncio.start_server(peer.serve, "127.0.0.1", port))
        peer.url = f"http://127.0.0.1:{server.sockets[0].getsockname()[1]}"
        peer.meet(rng.sample(peers, count))
        peer.is_full = number % 7 == 3
        peer.is_silent = number % 11 == 5
    threading.Thread(target=loop.run_forever, daemon=True).start()
    return peers


if __name__ == "__main__":
    leaver = start(40, first_port=7000)[0]
    print(f"The peer at {leaver.url} is {leaver.hex_id}", flush=True)
    threading.Event().wait(float(sys.argv[1]) if len(sys.argv) > 1 else 600)
