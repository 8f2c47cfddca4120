#!/usr/bin/env python3
"""Plans for 500 rules of 8 settings each on the built server, and checks what's adopted.
It replaces that plan, and goes back to it.

It then sends the largest file of results. The server's clock can't be moved here, so no day has both
begun with a plan and ended, and every row is read and refused. src/results.tests records as many.
"""
import http.cookiejar
import json
import os
import random
import re
import subprocess
import time
import urllib.error
import urllib.request
import uuid

URL = os.environ["URL"]
PASSWORD = "a-password"
RULE_COUNT = 500
CAPACITY = 90_000


def wait_for(attempt):
    deadline = time.monotonic() + 60
    while time.monotonic() < deadline:
        try:
            if result := attempt():
                return result
        except OSError:
            pass  # The server isn't listening yet.
        time.sleep(0.1)
    raise TimeoutError


def as_form(file):
    part = "--part\r\nContent-Disposition: form-data; name="
    body = f'{part}"arguments"\r\n\r\n{{"file": 1}}\r\n{part}"file"; filename="a.csv"\r\n\r\n{file}\r\n--part--\r\n'
    return "multipart/form-data; boundary=part", body


def new_client():
    cookies = urllib.request.HTTPCookieProcessor(http.cookiejar.CookieJar())
    opener = urllib.request.build_opener(cookies, urllib.request.ProxyHandler({}))

    def call(export, file=None, **arguments):
        content_type, body = ("application/json", json.dumps(arguments)) if file is None else as_form(file)
        headers = {"Content-Type": content_type, "Origin": URL, "Idempotency-Key": uuid.uuid4().hex}
        request = urllib.request.Request(f"{URL}/_calls/{export}", body.encode(), headers)
        return json.loads(opener.open(request, timeout=60).read() or "null")

    return call


def signed_in(email):
    call = new_client()
    call("account/sign_in", email=email, password=PASSWORD)
    return call


def invite_engineer(admin):
    admin("people/invite", name="Ann", email="ann@example.com", role="engineer")
    link = wait_for(lambda: re.search(r"/reset#([\w.-]+)", open("server.log").read()))
    new_client()("reset/set_password", code=link[1], password=PASSWORD)
    return signed_in("ann@example.com")


def made_up_settings(chance):
    """Each step yields less than the one before, so the suggestion has to take them one at a time."""
    referrals = hundredths = 0
    for level, rate in enumerate(sorted(chance.sample(range(1, 40), 8), reverse=True)):
        extra = chance.randint(5, 60)
        referrals += extra
        hundredths += extra * rate
        yield {"id": level, "name": f"Level {level}", "referrals": referrals, "frauds": hundredths / 100}


def refusal_of_rows(admin, count):
    rows = (f"2999-01-01,Rule {number % RULE_COUNT},9,1,{'x' * 2_470}\r\n" for number in range(count))
    try:
        admin("results/upload", file="Date,Rule,Referrals,Frauds,Note\r\n" + "".join(rows))
    except urllib.error.HTTPError as error:
        return json.load(error)
    raise AssertionError("the file was recorded")


def check_going_back(admin, first_lines):
    admin("sheet/set_capacity", change={"was": CAPACITY, "now": 2 * CAPACITY})
    assert admin("adoption/adopt", seen=admin("sheet/show")["proposal"], note="") == 2
    started = time.monotonic()
    review = admin("going_back/review", number=1)
    assert review["in_force"] != first_lines
    assert admin("going_back/confirm", number=1, seen=review["proposal"], note="x" * 1_000) == 3
    print(f"Going back took {time.monotonic() - started:.2f} s.")
    plan = admin("plans/one", number=3)
    assert (plan["lines"], plan["back_to"], plan["capacity"]) == (first_lines, 1, 2 * CAPACITY)


def check():
    admin = wait_for(lambda: signed_in("admin@example.com"))
    engineer, chance = invite_engineer(admin), random.Random(1)
    for number in range(RULE_COUNT):
        details = {"name": f"Rule {number}", "description": "", "settings": list(made_up_settings(chance))}
        engineer("rules/add", details=details)

    admin("sheet/set_capacity", change={"was": None, "now": CAPACITY})
    started = time.monotonic()
    sheet, ranking = admin("sheet/show"), admin("ranking/show")
    print(f"The sheet and its steps took {time.monotonic() - started:.2f} s.")
    assert len(ranking["steps"]) == RULE_COUNT * 7

    number = admin("adoption/adopt", seen=sheet["proposal"], note="")
    lines = engineer("plans/one", number=number)["lines"]
    assert [line["rule_name"] for line in lines] == [f"Rule {n}" for n in range(RULE_COUNT)]
    assert CAPACITY - 60 < sum(line["setting"]["referrals"] for line in lines) <= CAPACITY
    check_going_back(admin, lines)

    refusal = refusal_of_rows(admin, 20_000)
    assert "has 20,000 bad rows" in refusal["message"] and len(refusal["others"]) == 10, refusal
    assert "20,000 rows at most" in refusal_of_rows(admin, 20_001)["message"]


settings = {**os.environ, "ADMIN_EMAIL": "admin@example.com", "ADMIN_PASSWORD": PASSWORD, "SMTP": "log"}
with open("server.log", "w") as log:
    server = subprocess.Popen([os.environ["PROGRAM"]], env=settings, stdout=log, stderr=log)
try:
    check()
finally:
    server.terminate()
    server.wait()
