#!/usr/bin/env python3
"""Plays the longest relay that's allowed on the built server, which starts with no data, and
reads it back after the server has been killed."""
import http.cookiejar
import json
import os
import random
import re
import subprocess
import time
import urllib.error
import urllib.request
import uuid

FRIENDS = 20


def wait_for(attempt):
    deadline = time.monotonic() + 30
    while time.monotonic() < deadline:
        if result := attempt():
            return result
        time.sleep(0.05)
    raise TimeoutError("the server didn't answer in time")


def is_up():
    try:
        return urllib.request.urlopen(os.environ["URL"] + "/healthz", timeout=5).status == 200
    except OSError:
        return False


def start_server():
    # A release only prints its mail, with the codes to join, if it's told to.
    settings = {**os.environ, "SMTP": "log"}
    with open("server.log", "a") as log:
        return subprocess.Popen([os.environ["PROGRAM"]], env=settings, stdout=log, stderr=log)


def mailed_code(email):
    with open("server.log") as log:
        after_address = log.read().partition(email)[2]
    found = re.search(r"\b\w{4}-\w{4}-\w{4}\b", after_address)
    return found and found.group()


class Person:
    def __init__(self, name):
        cookies = urllib.request.HTTPCookieProcessor(http.cookiejar.CookieJar())
        self.browser = urllib.request.build_opener(cookies)
        details = {"name": name, "email": f"{name}@example.com", "password": "a-long-password"}
        self.call("account/join", **details, code=None)
        self.call("account/join", **details, code=wait_for(lambda: mailed_code(details["email"])))

    def call(self, export, **arguments):
        headers = {"content-type": "application/json", "idempotency-key": uuid.uuid4().hex}
        address = f"{os.environ['URL']}/_calls/{export}"
        request = urllib.request.Request(address, json.dumps(arguments).encode(), headers)
        try:
            return json.loads(self.browser.open(request, timeout=30).read() or "null")
        except urllib.error.HTTPError as refusal:
            raise AssertionError(f"{export}: {refusal.code} {refusal.read().decode()}") from None


def longest_sentence(number):
    return f"{number:02}" + "🦴" * 58 + " " + "🦴" * 139


def play(host, friends, title):
    """Returns the tale's id, and the versions as their writers sent them."""
    versions = [[longest_sentence(number) for number in range(3)]]
    opening = dict(zip(["first", "second", "third"], versions[0]), title=title)
    tale = host.call("openings/create", opening=opening)
    code = host.call("tales/one", id=tale)["code"]
    for friend in friends:
        friend.call("invitations/accept", code=code)

    host.call("clocks/set_limit", id=tale, limit="one_hour")
    host.call("turns/start", id=tale)
    chance = random.Random(1)
    for friend in friends:
        shown = friend.call("tales/one", id=tale)
        assert sorted(shown["heap"]) == sorted(versions[-1]) and shown["heap"] != versions[-1]
        assert shown["title"] == (title or "Untitled tale")
        assert shown["tellings"] == [] and shown["deadline"] > shown["since"]
        order = chance.sample(sorted(shown["heap"]), len(shown["heap"]))
        place, sentence = chance.randint(0, len(order)), longest_sentence(len(order))
        friend.call("turns/retell", id=tale, order=order, place=place, sentence=sentence)
        versions.append(order[:place] + [sentence] + order[place:])

    return tale, versions


def main():
    server = start_server()
    try:
        wait_for(is_up)
        host, *friends = [Person(f"writer{number:02}") for number in range(FRIENDS + 1)]
        names = {"💀" * 80: "💀" * 80, "": longest_sentence(0)[:60] + "…"}
        played = {title: play(host, friends, title) for title in names}
        server.kill()
        server.wait()
        server = start_server()
        wait_for(is_up)
        for title, (tale, versions) in played.items():
            shown = friends[0].call("tales/one", id=tale)
            assert [telling["sentences"] for telling in shown["tellings"]] == versions
            assert shown["title"] == names[title]
    finally:
        server.kill()
        server.wait()


main()
