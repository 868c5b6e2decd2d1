# Runs a command beside stand-ins for the text service and the voice service (SERVICES.md):
#
#     python3 sample/stand_ins.py tmp/main sample/notice.txt sample/roster.json
#
# They print each message in place of sending it. Everyone confirms at once, except Tom Reed, who
# never does. They stop when the command exits.
import json
import os
import signal
import subprocess
import sys
import textwrap
import threading
from http.server import BaseHTTPRequestHandler, HTTPServer

TOM = "+15555550103"


class StandIn(BaseHTTPRequestHandler):
    def do_POST(self):
        message = json.loads(self.rfile.read(int(self.headers["Content-Length"])))
        lines = [part for line in message["text"].splitlines() for part in textwrap.wrap(line, 88)]
        print(f"[{self.server.channel} to {message['to']}]", *lines, sep="\n  ", flush=True)
        kind = "delivered" if message["to"] == TOM else "confirmed"
        self.server.events.append({"kind": kind, "message": message["id"], "from": message["to"]})
        self.answer({})

    def do_GET(self):
        events, after = self.server.events, int(self.path.split("after=")[1])
        self.answer({"events": events[after:], "cursor": str(len(events)), "more": False})

    def answer(self, reply):
        body = json.dumps(reply).encode()
        self.send_response(200)
        self.send_header("Content-Length", str(len(body)))
        self.end_headers()
        self.wfile.write(body)

    def log_message(self, *_):
        pass


settings = dict(os.environ)
for channel in ["text", "voice"]:
    server = HTTPServer(("127.0.0.1", 0), StandIn)
    server.channel, server.events = channel, []
    threading.Thread(target=server.serve_forever, daemon=True).start()
    settings[f"{channel.upper()}_URL"] = f"http://127.0.0.1:{server.server_port}"
    settings[f"{channel.upper()}_TOKEN"] = "stand-in"

signal.signal(signal.SIGINT, lambda *_: None)  # Ctrl-C is for the command, which gets it too.
sys.exit(subprocess.call(sys.argv[1:], env=settings))
