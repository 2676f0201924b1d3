#!/usr/bin/env python3
"""Serves a catalog and a distributor's stock from a JSON file, for ten minutes.

usage: serve.py DATA PORT
"""
import http.server
import json
import sys
import threading
import time
import urllib.parse


def start(data, port):
    """Starts both services in the background, and returns the URL that they share."""
    pages = {page["part"]: {**page, "replacements": []} for page in data["parts"]}
    for replacement in data["replacements"]:
        for part in {replacement["old"], replacement["new"]} & pages.keys():
            pages[part]["replacements"].append(replacement)

    items_by_part = {}
    for item in data["items"]:
        for part in {pieces["part"] for pieces in item["contents"]}:
            items_by_part.setdefault(part, []).append(item)

    def answer(url):
        if url.path == "/assemblies":
            return {"assemblies": data["assemblies"]}
        if url.path.startswith("/parts/"):
            return pages.get(urllib.parse.unquote(url.path.removeprefix("/parts/")))
        if url.path == "/stock":
            part = dict(urllib.parse.parse_qsl(url.query)).get("part")
            return {"items": items_by_part.get(part, [])}
        return None

    class Handler(http.server.BaseHTTPRequestHandler):
        protocol_version = "HTTP/1.1"
        disable_nagle_algorithm = True

        def do_GET(self):
            value = answer(urllib.parse.urlsplit(self.path))
            body = json.dumps(value).encode()
            self.send_response(404 if value is None else 200)
            self.send_header("Content-Type", "application/json")
            self.send_header("Content-Length", str(len(body)))
            self.end_headers()
            self.wfile.write(body)

        def log_message(self, *_):
            pass

    server = http.server.ThreadingHTTPServer(("127.0.0.1", port), Handler)
    threading.Thread(target=server.serve_forever, daemon=True).start()
    return f"http://127.0.0.1:{server.server_port}"


if __name__ == "__main__":
    if len(sys.argv) != 3:
        sys.exit(__doc__)
    with open(sys.argv[1]) as file:
        print("Serving at", start(json.load(file), int(sys.argv[2])), flush=True)
    time.sleep(600)
