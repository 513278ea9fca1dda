#!/usr/bin/env python3
"""Phones round a club of 500 on the built server, with 30 volunteers working at once."""
import json
import os
import re
import subprocess
import tempfile
import time
import urllib.error
import urllib.request
import uuid
from concurrent.futures import ThreadPoolExecutor

MEMBERS, VOLUNTEERS, PASSWORD = 500, 30, "a-long-password"
URL = f"http://127.0.0.1:{os.environ['PORT']}"


class Client:
    cookie = ""

    def call(self, name, **arguments):
        headers = {
            "Content-Type": "application/json",
            "Cookie": self.cookie,
            "Idempotency-Key": str(uuid.uuid4()),
            "Origin": URL,
        }
        request = urllib.request.Request(f"{URL}/_calls/{name}", json.dumps(arguments).encode(), headers)
        try:
            with urllib.request.urlopen(request, timeout=60) as reply:
                self.cookie = reply.headers.get("Set-Cookie", self.cookie).split(";")[0]
                return json.load(reply)
        except urllib.error.HTTPError as refusal:
            raise AssertionError(f"{name}: {refusal.code} {refusal.read()}") from None


def signed_in(login):
    client = Client()
    client.call("account/sign_in", email=f"{login}@example.com", password=PASSWORD)
    return client


def wait_for(what, find):
    for _ in range(600):
        if found := find():
            return found
        time.sleep(0.1)
    raise AssertionError(f"gave up waiting for {what}")


def is_serving():
    try:
        return urllib.request.urlopen(f"{URL}/healthz", timeout=5).status == 200
    except OSError:
        return False


def set_up_club(admin, log_path):
    """Returns the volunteers, who accept the invitations that the server prints."""
    emails = [f"m{i}@example.com" if i < VOLUNTEERS else "" for i in range(MEMBERS)]
    lines = [f"Member {i}, 021 555 {i:04}, {email}" for i, email in enumerate(emails)]
    assert admin.call("people/add_list", list="\n".join(lines)) == MEMBERS

    def all_codes():
        with open(log_path) as log:
            codes = set(re.findall(r"/reset#([\w.-]+)", log.read()))
        return codes if len(codes) == VOLUNTEERS else None

    for code in wait_for("the invitations", all_codes):
        Client().call("reset/set_password", code=code, password=PASSWORD)
    return [signed_in(f"m{i}") for i in range(VOLUNTEERS)]


def make_calls(volunteer, notice_id):
    """Returns the names that this volunteer rang."""
    names = []
    volunteer.call("phoning/ready")
    while to_call := volunteer.call("board/cards")[0]["to_call"]:
        assert len(to_call) <= 3
        person_id = to_call[0]["id"]
        [told] = volunteer.call("phoning/reached", notice_id=notice_id, person_id=person_id, reply=None, ticked_ids=[])
        assert told["id"] == person_id
        names.append(to_call[0]["name"])
    return names


def check_overdue_mail(log_path):
    def report():
        with open(log_path) as log:
            return re.search(r"1 of 501 have heard(.*?)and 490 more", log.read(), re.DOTALL)

    assert re.findall(r"Member \d+", wait_for("the overdue mail", report)[1]) == [f"Member {i}" for i in range(10)]


def record_one_big_house(admin):
    """Everyone moves to one number, and is recorded from one call, which is then undone."""
    for entry in admin.call("people/list"):
        saved = entry["details"]
        admin.call("people/update", id=entry["id"], change={"was": saved, "now": saved | {"phone": "03 555 0101"}})
    posting = {"headline": "Hut is full", "message": "Bring a tent.", "needed_by": None, "can_call": True}
    notice_id = admin.call("notices/post", audience="everyone", posting=posting)

    started = time.time()
    [household] = admin.call("board/cards")[0]["households"]
    first, *others = [person["id"] for person in household["people"]]
    told = admin.call("phoning/reached", notice_id=notice_id, person_id=first, reply=None, ticked_ids=others)
    assert told == household["people"]
    assert admin.call("progress/of_notice", id=notice_id)["unreached"] == []
    admin.call("corrections/not_reached", notice_id=notice_id, person_id=first, other_ids=others)
    assert len(admin.call("progress/of_notice", id=notice_id)["unreached"]) == MEMBERS
    print(f"a household of {len(told)} was recorded and undone in {time.time() - started:.2f} s")


def phone_round(log_path):
    wait_for("the server", is_serving)
    admin = signed_in("admin")
    volunteers = set_up_club(admin, log_path)
    deadline = time.strftime("%Y-%m-%dT%H:%M:%SZ", time.gmtime(time.time() + 5))
    posting = {"headline": "Trip is off", "message": "The river is up.", "needed_by": deadline, "can_call": False}
    notice_id = admin.call("notices/post", audience="everyone", posting=posting)
    check_overdue_mail(log_path)

    started = time.time()
    with ThreadPoolExecutor(VOLUNTEERS) as pool:
        list(pool.map(lambda it: it.call("board/acknowledge", notice_id=notice_id, can_call=True), volunteers))
        rung = sum(pool.map(lambda it: make_calls(it, notice_id), volunteers), [])

    assert sorted(rung) == sorted(f"Member {i}" for i in range(VOLUNTEERS, MEMBERS))
    assert admin.call("progress/of_notice", id=notice_id)["unreached"] == []
    print(f"{len(rung)} calls were recorded in {time.time() - started:.1f} s")
    record_one_big_house(admin)


with tempfile.TemporaryDirectory() as folder, open(f"{folder}/log", "w") as log:
    settings = {"ADMIN_EMAIL": "admin@example.com", "ADMIN_PASSWORD": PASSWORD, "SMTP": "log"}
    server = subprocess.Popen([os.environ["PROGRAM"]], cwd=folder, env=os.environ | settings, stdout=log, stderr=log)
    try:
        phone_round(log.name)
    finally:
        server.kill()
        server.wait()
