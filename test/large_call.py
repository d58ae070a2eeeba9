#!/usr/bin/env python3
"""Fills the built server with a large call, and checks its figures against a matching made here."""
import json
import os
import random
import socketserver
import subprocess
import tempfile
import threading
import time
import uuid
from concurrent.futures import ThreadPoolExecutor
from email import message_from_bytes
from http.client import HTTPConnection
from itertools import takewhile
from pathlib import Path

SPEAKERS = int(os.environ.get("SPEAKERS", 300))
TOPICS, WANTED = 30, 10
PASSWORD = "a-long-test-password"


class Client:
    def __init__(self, number):
        # Each client has an address of its own, since the server limits how often one may join.
        self.headers = {
            "content-type": "application/json",
            "x-forwarded-for": f"10.{number // 250}.{number % 250}.1",
        }

    def call(self, name, /, **arguments):
        connection = HTTPConnection("127.0.0.1", int(os.environ["PORT"]), timeout=60)
        headers = {**self.headers, "idempotency-key": str(uuid.uuid4())}
        connection.request("POST", f"/_calls/{name}", json.dumps(arguments), headers)
        reply = connection.getresponse()
        body = reply.read()
        connection.close()
        assert reply.status < 300, (name, reply.status, body)
        if cookies := reply.headers.get_all("set-cookie"):
            self.headers["cookie"] = "; ".join(cookie.split(";")[0] for cookie in cookies)
        return json.loads(body) if body else None


codes = {}  # by email address


class MailRelay(socketserver.StreamRequestHandler):
    def handle(self):
        self.wfile.write(b"220 ready\r\n")
        for line in self.rfile:
            if line.startswith(b"QUIT"):
                return
            if line.startswith(b"DATA"):
                self.wfile.write(b"354 go on\r\n")
                mail = message_from_bytes(b"".join(takewhile(lambda it: it != b".\r\n", self.rfile)))
                codes[mail["to"].strip("<> ")] = mail.get_payload(decode=True).split()[0].decode()
            self.wfile.write(b"250 ok\r\n")


def wait_for(find):
    deadline = time.monotonic() + 60
    while not (found := find()):
        assert time.monotonic() < deadline, "gave up waiting"
        time.sleep(0.02)
    return found


def join_and_propose(number, topic_ids):
    speaker, email = Client(number + 1), f"speaker{number}@example.com"
    details = dict(name=f"Speaker {number}", email=email, password=PASSWORD)
    speaker.call("account/join", **details, code=None)
    speaker.call("account/join", **details, code=wait_for(lambda: codes.get(email)))
    for topic_id in topic_ids:
        pitch = dict(topic_id=topic_id, title="é" * 120, abstract="é" * 3000)
        speaker.call("proposals/submit", pitch=pitch)


def most_filled(openings, offers):
    placed = [[] for _ in range(TOPICS)]

    def place(speaker, seen):
        for topic in offers[speaker]:
            if topic in seen:
                continue
            seen.add(topic)
            if len(placed[topic]) < openings[topic]:
                placed[topic].append(speaker)
                return True
            for seat, other in enumerate(placed[topic]):
                if place(other, seen):
                    placed[topic][seat] = speaker
                    return True
        return False

    return sum(place(speaker, set()) for speaker in range(len(offers)))


def timed(client, name):
    start = time.monotonic()
    answer = client.call(name)
    print(f"{name}: {(time.monotonic() - start) * 1000:.0f} ms")
    return answer


def check_figures(chair, ids, openings, offers):
    board, most = timed(Client(0), "board/show"), most_filled(openings, offers)
    accepted = WANTED * TOPICS - sum(openings)
    rooms = [most_filled(openings, offers + [[topic]] * WANTED) - most for topic in range(TOPICS)]
    short = [most_filled(openings, offers + [[topic]]) > most for topic in range(TOPICS)]
    assert any(short) and not all(short)
    assert board["totals"] == dict(wanted=WANTED * TOPICS, accepted=accepted, fillable=accepted + most)
    assert [topic["id"] for topic in board["topics"]] == ids
    assert [topic["need"]["is_short"] for topic in board["topics"]] == short
    assert [topic["need"]["room"] for topic in board["topics"]] == rooms
    assert sum(row["outlook"] == "suggested" for row in timed(chair, "review/list")) == most


def check_large_call():
    chair = Client(0)
    chair.call("account/sign_in", email="admin@example.com", password=PASSWORD)
    topics = [dict(name=f"Topic {n}", brief="", wanted=WANTED) for n in range(TOPICS)]
    ids = [chair.call("topics/add", topic=topic) for topic in topics]

    # A few topics are far more popular than the rest, so that some are covered and some are short.
    dice, popularity = random.Random(1), [0.82**n for n in range(TOPICS)]
    offers = [dice.choices(range(TOPICS), popularity, k=3) for _ in range(SPEAKERS)]
    with ThreadPoolExecutor(8) as pool:
        list(pool.map(lambda n: join_and_propose(n, [ids[t] for t in offers[n]]), range(SPEAKERS)))

    check_figures(chair, ids, [WANTED] * TOPICS, offers)

    # The chair then accepts or declines one proposal in ten.
    openings, booked = [WANTED] * TOPICS, set()
    rows = sorted(chair.call("review/list"), key=lambda row: (row["speaker"], row["topic"]))
    for row in dice.sample(rows, len(rows) // 10):
        speaker, topic = int(row["speaker"].split()[1]), ids.index(row["topic_id"])
        if speaker in booked:
            continue
        if openings[topic] > 0 and dice.random() < 0.5:
            status, offers[speaker] = "accepted", []
            openings[topic] -= 1
            booked.add(speaker)
        else:
            status = "declined"
            offers[speaker].remove(topic)
        seen = chair.call("review/dossier", id=row["id"])["proposal"]
        chair.call("decisions/decide", seen=seen, status=status, was_warned_of_gap=True)

    check_figures(chair, ids, openings, offers)

    # Last, one speaker in five is disabled. Their accepted talks keep their openings.
    speaker_ids = {int(row["speaker"].split()[1]): row["speaker_id"] for row in rows}
    for speaker in dice.sample(range(SPEAKERS), SPEAKERS // 5):
        chair.call("people/set_disabled", id=speaker_ids[speaker], is_disabled=True)
        offers[speaker] = []

    check_figures(chair, ids, openings, offers)


relay = socketserver.ThreadingTCPServer(("127.0.0.1", 0), MailRelay)
threading.Thread(target=relay.serve_forever, daemon=True).start()

with tempfile.TemporaryDirectory() as folder:
    log = Path(folder, "log")
    settings = dict(
        PORT=os.environ["PORT"],
        DATA=f"{folder}/data",
        HOSTS="localhost",
        SMTP=f"127.0.0.1:{relay.server_address[1]}",
        MAIL_FROM="app@example.com",
        SITE_URL="https://app.example",
        STET_BEHIND_PROXY="https",
        ADMIN_EMAIL="admin@example.com",
        ADMIN_PASSWORD=PASSWORD,
    )
    server = subprocess.Popen([os.environ["PROGRAM"]], env=settings, stderr=log.open("w"))
    try:
        wait_for(lambda: "listening" in log.read_text())
        check_large_call()
    except Exception:
        print(log.read_text()[-2000:])
        raise
    finally:
        server.terminate()
        server.wait()
