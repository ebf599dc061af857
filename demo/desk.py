"""A stand-in picture desk that follows DESK.md, for trying the command on one machine.

    python3 demo/desk.py PORT

It keeps everything in memory, and prints what editors would see.
"""
import hashlib
import json
import sys
from http.server import BaseHTTPRequestHandler, HTTPServer
from urllib.parse import parse_qsl, urlsplit


class Refusal(Exception):
    pass


class Desk:
    def __init__(self, show):
        self.show = show
        self.uploads, self.finished = {}, set()
        self.pictures, self.canceled = {}, set()

    def answer(self, method, url, body):
        address = urlsplit(url)
        match [method, *address.path.strip("/").split("/")]:
            case ["GET", "uploads", digest]:
                return {"received": len(self.uploads.get(digest, b""))}
            case ["PUT", "uploads", digest]:
                query = dict(parse_qsl(address.query))
                return self.add_piece(digest, int(query["size"]), int(query["offset"]), body)
            case ["PUT", "pictures", key]:
                return self.publish(key, json.loads(body))
            case ["PUT", "pictures", key, "cancellation"]:
                if key not in self.pictures:
                    self.canceled.add(key)
                return self.standing(key)
            case ["PUT", "pictures", key, "notices", number] if key in self.pictures:
                return self.notify(self.pictures[key], int(number), json.loads(body))
            case ["PUT", "pictures", key, "full-size"] if key in self.pictures:
                return self.attach(key)
        raise Refusal("no such picture or call")

    def add_piece(self, digest, size, offset, piece):
        upload = self.uploads.setdefault(digest, bytearray())
        if len(upload) == offset:
            upload += piece
            if len(upload) >= size:
                if hashlib.sha256(upload).hexdigest() == digest:
                    self.finished.add(digest)
                else:
                    upload.clear()
        return {"received": len(upload)}

    def standing(self, key):
        if key in self.canceled:
            return {"state": "canceled"}
        return {"state": "published", "caption": self.pictures[key]["caption"]}

    def publish(self, key, picture):
        if key not in self.pictures and key not in self.canceled:
            if picture["preview"] not in self.finished:
                raise Refusal("the preview hasn't been uploaded")
            self.pictures[key] = {**picture, "notices": [], "has_full_size": False}
            self.show(f"{picture['file']} in play {picture['play']}: {picture['caption']}")
        return self.standing(key)

    def notify(self, picture, number, notice):
        notices = picture["notices"]
        if number == len(notices) + 1 and not is_withdrawn(picture):
            notices.append(notice)
            self.show(f"{picture['file']} notice {number}: {notice.get('caption', 'withdrawn')}")
        if not 1 <= number <= len(notices):
            raise Refusal("that notice is out of turn")
        return notices[number - 1]

    def attach(self, key):
        picture = self.pictures[key]
        if key not in self.finished or is_withdrawn(picture):
            raise Refusal("the picture is withdrawn, or hasn't been uploaded")
        if not picture["has_full_size"]:
            picture["has_full_size"] = True
            self.show(f"{picture['file']} full size")
        return {"has_full_size": True}


def is_withdrawn(picture):
    return {"kind": "withdrawal"} in picture["notices"]


def make_server(desk, port):
    class Handler(BaseHTTPRequestHandler):
        def respond(self):
            length = int(self.headers.get("content-length", 0))
            body = self.rfile.read(length)
            if len(body) < length:
                return
            try:
                status, answer = 200, desk.answer(self.command, self.path, body)
            except Refusal as refusal:
                status, answer = 409, {"error": str(refusal)}
            except ConnectionError:
                return
            encoded = json.dumps(answer).encode()
            self.send_response(status)
            self.send_header("content-type", "application/json")
            self.send_header("content-length", str(len(encoded)))
            self.end_headers()
            self.wfile.write(encoded)

        do_GET = do_PUT = respond

        def log_message(self, *_):
            pass

    return HTTPServer(("127.0.0.1", port), Handler)


if __name__ == "__main__":
    make_server(Desk(lambda line: print(line, flush=True)), int(sys.argv[1])).serve_forever()
