# Helpers for the scripts here: an agency's folder, and portals that follow README.md.
import http.server
import json
import os
import struct
import sys
import threading
import time
import zlib

PROGRAM = os.environ["PROGRAM"]


def png(side, caption=b"12 Mill Lane"):
    def chunk(kind, data):
        return struct.pack(">I", len(data)) + kind + data + struct.pack(">I", zlib.crc32(kind + data))

    rows = (b"\0" + b"\x80" * side) * side
    return (
        b"\x89PNG\r\n\x1a\n"
        + chunk(b"IHDR", struct.pack(">IIBBBBB", side, side, 8, 0, 0, 0, 0))
        + (chunk(b"tEXt", b"Title\0" + caption) if caption else b"")
        + chunk(b"IDAT", zlib.compress(rows, 0))
        + chunk(b"IEND", b"")
    )


def save(path, contents):
    os.makedirs(os.path.dirname(f"agency/{path}"), exist_ok=True)
    with open(f"agency/{path}", "wb") as file:
        file.write(contents)


def save_home(name, **fields):
    address = {"street": "12 Mill Lane", "town": "Ely", "is_hidden": True}
    home = {"status": "for_sale", "title": name, "price": 100, "address": address, **fields}
    save(f"listings/{name}.json", json.dumps(home).encode())


def wait_for(test, seconds=30):
    deadline = time.monotonic() + seconds
    while not test():
        assert time.monotonic() < deadline, "gave up waiting"
        time.sleep(0.02)


class Portal:
    def __init__(self, slots):
        self.slots, self.adverts, self.photos, self.broken_rules = slots, {}, {}, []
        self.lock = threading.Lock()

    def showing(self):
        with self.lock:
            return {each["details"]["title"]: each["details"]["price"] for each in self.adverts.values()}

    def handle(self, method, route, body):
        if b"Mill" in body:
            self.broken_rules.append("a hidden address was sent")
        if method == "DELETE":
            self.adverts.pop(route[1], None)
        elif len(route) == 4:
            self.photos[route[1], route[3]] = body
        else:
            self.adverts[route[1]] = advert = json.loads(body)
            if not all((route[1], photo) in self.photos for photo in advert["photos"]):
                self.broken_rules.append("an advert came before its photos")
            if len(self.adverts) > self.slots:
                self.broken_rules.append("too many adverts")


def open_portals(**portals):
    class Handler(http.server.BaseHTTPRequestHandler):
        protocol_version = "HTTP/1.1"

        def do_PUT(self):
            size = int(self.headers.get("Content-Length", 0))
            body = self.rfile.read(size)
            if len(body) < size:
                return  # The worker interrupted the call.
            _, name, *route = self.path.split("/")
            with portals[name].lock:
                portals[name].handle(self.command, route, body)
            self.send_response(204)
            self.end_headers()

        do_DELETE = do_PUT

        def log_message(self, *_):
            pass

    class Server(http.server.ThreadingHTTPServer):
        request_queue_size = 64

        def handle_error(self, *args):
            if not isinstance(sys.exc_info()[1], ConnectionError):  # A killed worker resets its connections.
                super().handle_error(*args)

    server = Server(("127.0.0.1", int(os.environ["PORT"])), Handler)
    threading.Thread(target=server.serve_forever, daemon=True).start()
    entries = [
        {"name": name, "url": f"http://127.0.0.1:{server.server_port}/{name}", "slots": portal.slots, "late_seconds": 2}
        for name, portal in portals.items()
    ]
    save("portals.json", json.dumps({"portals": entries}).encode())
