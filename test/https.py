#!/usr/bin/env -S python3 -B
"""Runs the built program against peers that speak only https, over real TLS."""
import asyncio
import os
import socket
import ssl
import subprocess
import threading
from pathlib import Path

from helpers import program
from helpers.peers import start_peers

TLS_HANDSHAKE = b"\x16"


def make_certificate(name, address, *signer):
    command = f"openssl req -x509 -newkey ec -pkeyopt ec_paramgen_curve:P-256 -nodes -days 2"
    command += f" -subj /CN={name} -keyout {name}.key -out {name}.pem"
    command += f" -addext subjectAltName=IP:{address}"
    subprocess.run(command.split() + list(signer), check=True, capture_output=True)


for root in ["root", "other_root"]:
    make_certificate(root, "127.0.0.1")
for name, address in [("peer", "127.0.0.1"), ("other_host", "127.0.0.2")]:
    leaf = "basicConstraints=CA:FALSE"
    make_certificate(name, address, "-CA", "root.pem", "-CAkey", "root.key", "-addext", leaf)

context = ssl.SSLContext(ssl.PROTOCOL_TLS_SERVER)
loop = asyncio.new_event_loop()
threading.Thread(target=loop.run_forever, daemon=True).start()
in_the_clear = []


def serve_tls(peer, listener):
    """A TLS server would drop a plain request unseen, so this looks at the first bytes itself."""
    def new_protocol():
        return asyncio.StreamReaderProtocol(asyncio.StreamReader(), peer.serve)

    while True:
        connection, _ = listener.accept()
        start = connection.recv(100, socket.MSG_PEEK)
        if start.startswith(TLS_HANDSHAKE):
            accepted = loop.connect_accepted_socket(new_protocol, connection, ssl=context)
            asyncio.run_coroutine_threadsafe(accepted, loop)
        else:
            if start:
                in_the_clear.append(start)
            connection.close()


mine, *secure = start_peers(4)
for peer in secure:
    listener = socket.create_server(("127.0.0.1", 0))
    peer.url = f"https://127.0.0.1:{listener.getsockname()[1]}"
    threading.Thread(target=serve_tls, args=(peer, listener), daemon=True).start()

os.mkdir("held")
Path("held/a").write_text("hello\n")
Path("held/b").write_text("world\n")


def hand_over(trusted, shown, *options):
    context.load_cert_chain(f"{shown}.pem", f"{shown}.key")
    ended = program.run(*options, variables={"SSL_CERT_FILE": os.path.abspath(f"{trusted}.pem")})
    assert not in_the_clear, in_the_clear
    return ended


# A certificate from another authority, or for another host, gets no request at all.
for trusted, shown in [("other_root", "peer"), ("root", "other_host")]:
    ended = hand_over(trusted, shown, "--self", mine.url)
    assert ended.returncode == 1 and ended.stdout.count("0 of 3 copies") == 2, ended
    ended = hand_over(trusted, shown, "--self", secure[0].url)
    assert ended.returncode == 2 and "didn't answer" in ended.stderr, ended
    assert not any(peer.calls for peer in secure)

# With a trusted one, they're peers like any others.
ended = hand_over("root", "peer", "--self", mine.url)
assert ended.returncode == 0 and ended.stdout.count("3 of 3 copies") == 2, ended
assert all(len(peer.sizes) == 2 for peer in secure)

# They can be named on the command line too.
leaving = ["--self", secure[0].url, "--also-leaving", secure[1].url]
ended = hand_over("root", "peer", *leaving, "--peer", secure[2].url)
assert ended.returncode == 1 and ended.stdout.count("2 of 3 copies") == 2, ended
