#!/usr/bin/env python3
"""Stands in for the enlarger's relay on 127.0.0.1:9000, and prints each command that it gets."""
import http.server
import json


class Relay(http.server.BaseHTTPRequestHandler):
    def do_PUT(self):
        command = json.loads(self.rfile.read(int(self.headers["content-length"])))
        print("lamp on" if command["on"] else "lamp off", flush=True)
        self.send_response(204)
        self.end_headers()

    def log_message(self, *_):
        pass


http.server.HTTPServer(("127.0.0.1", 9000), Relay).serve_forever()
