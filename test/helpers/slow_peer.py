"""One peer that reads its uploads slowly, or not at all. The scripts on slow uploads share it."""
import hashlib
import json
import os
import tempfile
import threading
import time
from http.server import BaseHTTPRequestHandler, ThreadingHTTPServer
from pathlib import Path

from . import program


class Handler(BaseHTTPRequestHandler):
    protocol_version = "HTTP/1.1"

    def log_message(self, *_):
        pass

    def answer(self, status, **fields):
        body = json.dumps({"id": "1" * 64, **fields}).encode()
        self.send_response(status)
        self.send_header("content-length", str(len(body)))
        self.end_headers()
        self.wfile.write(body)

    def do_GET(self):
        if self.path.startswith("/nearest/"):
            return self.answer(200, peers=[])
        key = self.path.split("/")[2]
        self.answer(200, key=key, size=self.server.sizes.get(key))

    def do_PUT(self):
        self.server.upload_starts.append(time.monotonic())
        if not self.server.bytes_per_second:
            threading.Event().wait()
        size, data = int(self.headers["content-length"]), b""
        while len(data) < size:
            time.sleep(0.1)
            piece = self.rfile.read(min(self.server.bytes_per_second // 10, size - len(data)))
            if not piece:
                return
            data += piece
        self.server.sizes[hashlib.sha256(data).hexdigest()] = size
        self.answer(201)


def hand_over(size, bytes_per_second, *options):
    """Returns the exit code, and the seconds from each upload's start to the next or to the end."""
    server = ThreadingHTTPServer(("127.0.0.1", 0), Handler)
    server.bytes_per_second, server.sizes, server.upload_starts = bytes_per_second, {}, []
    threading.Thread(target=server.serve_forever, daemon=True).start()
    with tempfile.TemporaryDirectory() as folder:
        Path(folder, "a").write_bytes(os.urandom(size))
        naming = ["--id", "2" * 64, "--peer", f"http://127.0.0.1:{server.server_port}"]
        ended = program.run(*naming, "--copies", "1", *options, folder=folder, allow=None, timeout=1200)
    times = server.upload_starts + [time.monotonic()]
    return ended.returncode, [end - start for start, end in zip(times, times[1:])]
