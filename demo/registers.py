"""Two made-up registers to try the command on, at /national and /international.

    python3 demo/registers.py PORT

It listens on the loopback address, and stops by itself after ten minutes.
"""
import http.server
import json
import sys
import threading
import time
import unicodedata
import urllib.parse


def mark(number, name, owner, classes, status="live"):
    return {"number": number, "name": name, "owner": owner, "status": status, "classes": classes}


SAMPLE = {
    "national": [
        mark("N-1001", "QUICKLIGHT", "Harbor Lamps", [11]),
        mark("N-1002", "Kwik-Lite", "Brightside Ltd", [9, 11]),
        mark("N-1003", "KWIKLITE", "Old Match Co", [34], "expired"),
        mark("N-1004", "Backlite", "Stagecraft", [9]),
        mark("N-1005", "Loomo", "Loomo Textiles", [24]),
        mark("N-1006", "THE NORDIKA", "Fjord Lighting", [11]),
        mark("N-1007", "NORMIKA", "Normika AB", [11]),
        mark("N-1008", "LUMORA HOMES", "AURORA S.p.A.", [11]),
        mark("N-1009", "LUMORA PRO", "Brightside Ltd", [11]),
    ],
    "international": [
        mark("W-77", "Kwiklyte Pro", "Nordlys AS", [9], "pending"),
        mark("W-78", "Lumos", "Lumos GmbH", [11]),
        mark("W-79", "Lumora", "Aurora SpA", [11]),
        mark("W-80", "Lumon", "Lumon Oy", [6]),
        mark("W-81", "Lumosa", "Lumosa BV", [11]),
    ],
}


def key_of(name):
    """Leaves out case, accents, styles, spaces and punctuation. Letters such as ø and æ stay."""
    return "".join(filter(str.isalnum, unicodedata.normalize("NFKD", name).casefold()))


def serve(port, registers, cap):
    """Starts a server in the background, and returns the list in which it records its requests."""
    keyed = {name: [(key_of(each["name"]), each) for each in marks] for name, marks in registers.items()}
    requests = []

    class Handler(http.server.BaseHTTPRequestHandler):
        def do_GET(self):
            url = urllib.parse.urlsplit(self.path)
            register = url.path.split("/")[1]
            [(kind, text)] = urllib.parse.parse_qsl(url.query)
            requests.append(register)
            matches = {"prefix": str.startswith, "substring": str.__contains__}[kind]
            found = [each for key, each in keyed[register] if matches(key, text)]
            body = json.dumps({"total": len(found), "marks": found[:cap]}).encode()
            self.send_response(200)
            self.send_header("Content-Type", "application/json")
            self.send_header("Content-Length", str(len(body)))
            self.end_headers()
            self.wfile.write(body)

        def log_message(self, *_):
            pass

    server = http.server.ThreadingHTTPServer(("127.0.0.1", port), Handler)
    threading.Thread(target=server.serve_forever, daemon=True).start()
    return requests


if __name__ == "__main__":
    serve(int(sys.argv[1]), SAMPLE, cap=3)
    time.sleep(600)
