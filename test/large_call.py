#!/usr/bin/env python3
"""Fills the built server with a large call, and checks its figures against a matching made here.
Rates it and checks the suggestion, then announces and downloads it. Announces another, which EARLIER_PROGRAM saves first if that names an older build."""
import csv
import io
import json
import os
import random
import socketserver
import subprocess
import tempfile
import threading
import time
import uuid
from collections import Counter
from concurrent.futures import ThreadPoolExecutor
from decimal import ROUND_HALF_UP, Decimal
from email import message_from_bytes
from fractions import Fraction
from http.client import HTTPConnection
from itertools import takewhile
from pathlib import Path

PROGRAM = os.environ["PROGRAM"]
SPEAKERS = int(os.environ.get("SPEAKERS", 300))
TOPICS, WANTED = 30, 10
TITLE, ABSTRACT = "é" * 120, "é" * 3000
PASSWORD = "a-long-test-password"


class Client:
    def __init__(self, number):
        # Each client has an address of its own, since the server limits how often one may join.
        self.headers = {
            "content-type": "application/json",
            "x-forwarded-for": f"10.{number // 250}.{number % 250}.1",
        }

    def call(self, name, /, **arguments):
        connection = HTTPConnection("127.0.0.1", int(os.environ["PORT"]), timeout=60)
        headers = {**self.headers, "idempotency-key": str(uuid.uuid4())}
        connection.request("POST", f"/_calls/{name}", json.dumps(arguments), headers)
        reply = connection.getresponse()
        body = reply.read()
        connection.close()
        assert reply.status < 300, (name, reply.status, body)
        if cookies := reply.headers.get_all("set-cookie"):
            self.headers["cookie"] = "; ".join(cookie.split(";")[0] for cookie in cookies)
        return json.loads(body) if body else None


codes = {}  # by email address
notices = []  # the address of each mail about a decision


class MailRelay(socketserver.StreamRequestHandler):
    def handle(self):
        self.wfile.write(b"220 ready\r\n")
        for line in self.rfile:
            if line.startswith(b"QUIT"):
                return
            if line.startswith(b"DATA"):
                self.wfile.write(b"354 go on\r\n")
                mail = message_from_bytes(b"".join(takewhile(lambda it: it != b".\r\n", self.rfile)))
                address = mail["to"].strip("<> ")
                if mail["subject"] == "There's a decision on your proposal":
                    notices.append(address)
                else:
                    codes[address] = mail.get_payload(decode=True).split()[0].decode()
            self.wfile.write(b"250 ok\r\n")


def wait_for(find):
    deadline = time.monotonic() + 60
    while not (found := find()):
        assert time.monotonic() < deadline, "gave up waiting"
        time.sleep(0.02)
    return found


def join_and_propose(number, topic_ids):
    speaker, email = Client(number + 1), f"speaker{number}@example.com"
    details = dict(name=f"Speaker {number}", email=email, password=PASSWORD)
    speaker.call("account/join", **details, code=None)
    speaker.call("account/join", **details, code=wait_for(lambda: codes.get(email)))
    for topic_id in topic_ids:
        pitch = dict(topic_id=topic_id, title=TITLE, abstract=ABSTRACT)
        speaker.call("proposals/submit", pitch=pitch)


def most_filled(openings, offers):
    placed = [[] for _ in range(TOPICS)]

    def place(speaker, seen):
        for topic in offers[speaker]:
            if topic in seen:
                continue
            seen.add(topic)
            if len(placed[topic]) < openings[topic]:
                placed[topic].append(speaker)
                return True
            for seat, other in enumerate(placed[topic]):
                if place(other, seen):
                    placed[topic][seat] = speaker
                    return True
        return False

    return sum(place(speaker, set()) for speaker in range(len(offers)))


def timed(client, name, **arguments):
    start = time.monotonic()
    answer = client.call(name, **arguments)
    print(f"{name}: {(time.monotonic() - start) * 1000:.0f} ms")
    return answer


def check_figures(chair, ids, openings, offers):
    board, most = timed(Client(0), "board/show"), most_filled(openings, offers)
    accepted = WANTED * TOPICS - sum(openings)
    rooms = [most_filled(openings, offers + [[topic]] * WANTED) - most for topic in range(TOPICS)]
    short = [most_filled(openings, offers + [[topic]]) > most for topic in range(TOPICS)]
    assert any(short) and not all(short)
    assert board["totals"] == dict(wanted=WANTED * TOPICS, accepted=accepted, fillable=accepted + most)
    assert [topic["id"] for topic in board["topics"]] == ids
    assert [topic["need"]["is_short"] for topic in board["topics"]] == short
    assert [topic["need"]["room"] for topic in board["topics"]] == rooms
    assert sum(row["outlook"] == "suggested" for row in timed(chair, "review/list")) == most


def signed_in_chair():
    chair = Client(0)
    chair.call("account/sign_in", email="admin@example.com", password=PASSWORD)
    return chair


def check_large_call():
    chair = signed_in_chair()
    topics = [dict(name=f"Topic {n}", brief="", wanted=WANTED) for n in range(TOPICS)]
    ids = [chair.call("topics/add", topic=topic) for topic in topics]

    # A few topics are far more popular than the rest, so that some are covered and some are short.
    dice, popularity = random.Random(1), [0.82**n for n in range(TOPICS)]
    offers = [dice.choices(range(TOPICS), popularity, k=3) for _ in range(SPEAKERS)]
    with ThreadPoolExecutor(8) as pool:
        list(pool.map(lambda n: join_and_propose(n, [ids[t] for t in offers[n]]), range(SPEAKERS)))

    check_figures(chair, ids, [WANTED] * TOPICS, offers)

    # The chair then accepts or declines one proposal in ten.
    openings, booked = [WANTED] * TOPICS, set()
    rows = sorted(chair.call("review/list"), key=lambda row: (row["speaker"], row["topic"]))
    for row in dice.sample(rows, len(rows) // 10):
        speaker, topic = int(row["speaker"].split()[1]), ids.index(row["topic_id"])
        if speaker in booked:
            continue
        if openings[topic] > 0 and dice.random() < 0.5:
            status, offers[speaker] = "accepted", []
            openings[topic] -= 1
            booked.add(speaker)
        else:
            status = "declined"
            offers[speaker].remove(topic)
        seen = chair.call("review/dossier", id=row["id"])["proposal"]
        chair.call("decisions/decide", seen=seen, status=status, was_warned_of_gap=True)

    check_figures(chair, ids, openings, offers)

    # Next, one speaker in five is disabled. Their accepted talks keep their openings.
    speaker_ids = {int(row["speaker"].split()[1]): row["speaker_id"] for row in rows}
    for speaker in dice.sample(range(SPEAKERS), SPEAKERS // 5):
        chair.call("people/set_disabled", id=speaker_ids[speaker], is_disabled=True)
        offers[speaker] = []

    check_figures(chair, ids, openings, offers)

    # Three of the speakers become chairs, and each of the four rates about half of the proposals.
    raters = appoint_raters(chair)
    scores = rate_some(raters, dice)
    check_suggestion(raters, scores, dict(zip(ids, openings)))
    check_figures(chair, ids, openings, offers)

    # Drafting the suggested talks changes nothing public, and announcing them fills all that can be.
    board = Client(0).call("board/show")
    draft_suggested(chair)
    assert Client(0).call("board/show") == board
    assert announce(chair)["plan"].get("drop") is None
    assert outlooks(chair)["accepted"] == board["totals"]["fillable"]
    check_download(raters, scores, ids)


def oldest_first(chair):
    return sorted(chair.call("review/list"), key=lambda row: row["id"])


def appoint_raters(chair):
    raters = {"Admin": chair}
    talks = [row for row in oldest_first(chair) if row["outlook"] == "accepted"]
    for talk in [talk for talk in talks if not talk["is_speaker_disabled"]][:3]:
        chair.call("people/set_role", id=talk["speaker_id"], role="chair")
        raters[talk["speaker"]] = rater = Client(0)
        rater.call("account/sign_in", email=address(talk), password=PASSWORD)
    return raters


def rate_some(raters, dice):
    scores = {}
    for row in oldest_first(raters["Admin"]):
        scores[row["id"]] = []
        seen = dict(id=row["id"], pitch=dict(topic_id=row["topic_id"], title=TITLE, abstract=ABSTRACT))
        for name, rater in raters.items():
            if name != row["speaker"] and dice.random() < 0.5:
                opinion = dict(score=dice.randint(1, 5), note="Frankly")
                rater.call("ratings/rate", seen=seen, change=dict(was=None, now=opinion))
                scores[row["id"]].append(opinion["score"])
    return scores


def check_suggestion(raters, scores, openings):
    lists = [oldest_first(rater) for rater in raters.values()]
    assert len({tuple(row["outlook"] for row in rows) for rows in lists}) == 1
    waiting = [row for row in lists[0] if row["outlook"] in ("suggested", "fits", "wasteful")]
    suggested = [row for row in waiting if row["outlook"] == "suggested"]
    speakers, talks = (Counter(row[key] for row in suggested) for key in ("speaker_id", "topic_id"))
    assert max(speakers.values()) == 1 and all(talks[topic] <= openings[topic] for topic in talks)

    # These are the steps that would change the program but not its size, each with the rating that it
    # gains. A better program would differ by a round of them that gains, so the gains would never settle.
    steps = [("in", topic, 0) for topic in talks]
    steps += [(topic, "in", 0) for topic in openings if talks[topic] < openings[topic]]
    for row in waiting:
        speaker, topic, given = row["speaker_id"], row["topic_id"], scores[row["id"]]
        rating = Fraction(sum(given), len(given)) if given else 3
        steps.append((topic, speaker, -rating) if row["outlook"] == "suggested" else (speaker, topic, rating))
        steps.append((speaker, "out", 0) if speaker in speakers else ("out", speaker, 0))
    gains = Counter()
    for _ in range(2 * TOPICS + 5):
        before = gains.copy()
        for start, end, gain in steps:
            gains[end] = max(gains[end], gains[start] + gain)
        if gains == before:
            return
    assert False, "a program that's as full has a higher total rating"


def check_download(raters, scores, topic_ids):
    talks = [row for row in oldest_first(raters["Admin"]) if row["outlook"] == "accepted"]
    for name, rater in raters.items():
        placed = []
        for age, talk in enumerate(talks):
            shown = [] if talk["speaker"] == name else scores[talk["id"]]
            average = Decimal(sum(shown)) / len(shown) if shown else 3
            rating = str(average.quantize(Decimal("0.1"), ROUND_HALF_UP)) if shown else ""
            speaker = talk["speaker"] + " (Speaker disabled)" * talk["is_speaker_disabled"]
            row = [talk["topic"], TITLE, speaker, address(talk), ABSTRACT, rating, str(len(shown))]
            placed.append((topic_ids.index(talk["topic_id"]), -average, age, row))
        rows = list(csv.reader(io.StringIO(timed(rater, "program/as_csv"))))
        assert rows[1:] == [row for *_, row in sorted(placed)]


def address(talk):
    return f"speaker{talk['speaker'].split()[1]}@example.com"


def draft_suggested(chair):
    rows = sorted(timed(chair, "program/show")["proposals"], key=lambda row: row["id"])
    shown = [dict(id=row["id"], revision=row["revision"]) for row in rows if row["outlook"] == "suggested"]
    timed(chair, "drafting/add_suggested", seen=shown)


def announce(chair):
    summary = timed(chair, "announcing/preview", declines_rest=True)
    timed(chair, "announcing/announce", seen=summary["plan"])
    return summary


def outlooks(chair):
    return Counter(row["outlook"] for row in chair.call("review/list"))


def fill_one_topic():
    topic_id = signed_in_chair().call("topics/add", topic=dict(name="Everything", brief="", wanted=40))
    with ThreadPoolExecutor(8) as pool:
        list(pool.map(lambda n: join_and_propose(n, [topic_id] * 3), range(SPEAKERS)))


def check_large_announcement():
    chair, left_out = signed_in_chair(), 3 * (SPEAKERS - 40)
    assert outlooks(chair) == dict(suggested=40, fits=3 * SPEAKERS - 40)
    draft_suggested(chair)
    assert not notices

    summary = announce(chair)
    assert (len(summary["accepted"]), len(summary["plan"]["declined"])) == (40, left_out)
    assert summary["mailed"] == SPEAKERS and summary["plan"].get("drop") is None
    assert outlooks(chair) == dict(accepted=40, set_aside=80, declined=left_out)
    wait_for(lambda: len(notices) >= SPEAKERS)
    time.sleep(1)  # for any mail too many
    assert sorted(notices) == sorted(f"speaker{n}@example.com" for n in range(SPEAKERS))


def run(program, folder, scene):
    log = Path(folder, "log")
    settings = dict(
        PORT=os.environ["PORT"],
        DATA=f"{folder}/data",
        HOSTS="localhost",
        SMTP=f"127.0.0.1:{relay.server_address[1]}",
        MAIL_FROM="app@example.com",
        SITE_URL="https://app.example",
        STET_BEHIND_PROXY="https",
        ADMIN_EMAIL="admin@example.com",
        ADMIN_PASSWORD=PASSWORD,
    )
    server = subprocess.Popen([program], env=settings, stderr=log.open("w"))
    try:
        wait_for(lambda: "listening" in log.read_text())
        scene()
    except Exception:
        print(log.read_text()[-2000:])
        raise
    finally:
        server.terminate()
        server.wait()


relay = socketserver.ThreadingTCPServer(("127.0.0.1", 0), MailRelay)
threading.Thread(target=relay.serve_forever, daemon=True).start()

with tempfile.TemporaryDirectory() as folder:
    run(os.environ.get("EARLIER_PROGRAM", PROGRAM), folder, fill_one_topic)
    run(PROGRAM, folder, check_large_announcement)

codes.clear()
with tempfile.TemporaryDirectory() as folder:
    run(PROGRAM, folder, check_large_call)
