#!/usr/bin/env python3
# Runs the built command over real sockets, against registers that tempt an HTTP client to send a
# request again by itself, and counts the requests that reach them.
import collections
import http.server
import os
import pathlib
import subprocess
import threading

RULES = pathlib.Path(__file__).resolve().parent.parent / "demo" / "rules.json"
ALLOWED = {"national": 2, "international": 3}

requests = collections.Counter()


class Handler(http.server.BaseHTTPRequestHandler):
    protocol_version = "HTTP/1.1"
    is_reused = False

    def do_GET(self):
        _, behavior, register, *rest = self.path.split("/")
        requests[behavior, register] += 1

        # The connection stays open whatever the client asked for, as a careless server's does.
        self.close_connection = False
        if behavior == "hangs-up" or (behavior == "hangs-up-on-reuse" and self.is_reused):
            self.close_connection = True
            return

        if behavior == "breaks-off":
            self.close_connection = True
            self.wfile.write(b"HTTP/1.1 429 Slow down\r\nRetry-After: 3600\r\nContent-Length: 99\r\n\r\n<ht")
            return

        self.is_reused = True
        body = b'{"total": 1, "marks": []}'
        if behavior == "redirects" and rest[0] != "moved":
            self.send_response(307)
            self.send_header("Location", f"/redirects/{register}/moved/marks")
        else:
            self.send_response(503 if behavior == "busy" else 200)
        self.send_header("Content-Length", str(len(body)))
        self.end_headers()
        self.wfile.write(body)

    def log_message(self, *_):
        pass


port = int(os.environ["PORT"])
server = http.server.ThreadingHTTPServer(("127.0.0.1", port), Handler)
threading.Thread(target=server.serve_forever, daemon=True).start()

for behavior in ["hangs-up-on-reuse", "hangs-up", "redirects", "busy", "breaks-off"]:
    run = subprocess.run(
        [os.environ["PROGRAM"], "--rules", RULES, "--class", "11", "Kwiklite",
         *(f"--{register}-requests={allowed}" for register, allowed in ALLOWED.items())],
        env={**os.environ,
             "NATIONAL_REGISTER_URL": f"http://127.0.0.1:{port}/{behavior}/national",
             "INTERNATIONAL_REGISTER_URL": f"http://127.0.0.1:{port}/{behavior}/international"},
        capture_output=True, text=True, timeout=60)
    assert run.returncode == 1 and "checked at both registers: 0 of" in run.stdout, run

    # The answer that breaks off has already asked for an hour's wait.
    expected = dict.fromkeys(ALLOWED, 1) if behavior == "breaks-off" else ALLOWED
    assert {register: requests[behavior, register] for register in ALLOWED} == expected, (behavior, requests)
