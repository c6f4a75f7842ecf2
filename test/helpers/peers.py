"""The demo's peers, on real sockets, with a way for a script to watch their requests."""
import hashlib
import sys
from dataclasses import dataclass
from pathlib import Path

sys.path.insert(0, str(Path(__file__).resolve().parents[2] / "demo"))
import network


@dataclass
class Request:
    peer: network.Peer
    kind: str  # "nearest", "holds", or "files" for an upload
    headers: dict
    reader: object  # The body hasn't been read from this yet.


def start_peers(count, watch=None, are_all_willing=True):
    """Starts `count` peers. Unless they're all willing, some are full and some are silent.

    `watch` is awaited with each request before it's answered. It may replace the request's reader,
    or hang up by raising ConnectionError.
    """
    class WatchedPeer(network.Peer):
        async def respond(self, target, headers, reader):
            request = Request(self, target.path.split("/")[1], headers, reader)
            await watch(request)
            return await super().respond(target, headers, request.reader)

    peers = network.start(count, peer_type=WatchedPeer if watch else network.Peer)
    if are_all_willing:
        for peer in peers:
            peer.is_full = peer.is_silent = False
    return peers


def key_of(data):
    return hashlib.sha256(data).hexdigest()


def ranked(key, peers):
    """Returns the peers with the nearest to `key` first."""
    return sorted(peers, key=lambda peer: peer.id ^ int(key, 16))
