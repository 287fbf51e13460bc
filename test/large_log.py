#!/usr/bin/env python3
"""Has the built server delete an apartment whose log is too large to fit in a request.

A scene takes a minute to log as many viewings.
"""
import hashlib
import json
import os
import subprocess
import tempfile
import urllib.error
import urllib.request
import uuid

URL = os.environ["URL"]
ADMIN = {"email": "admin@example.com", "password": "a-long-password"}
browser = urllib.request.build_opener(
    urllib.request.ProxyHandler({}), urllib.request.HTTPCookieProcessor()
)


def post(export, **arguments):
    headers = {"content-type": "application/json", "idempotency-key": str(uuid.uuid4())}
    body = json.dumps(arguments).encode()
    try:
        reply = browser.open(urllib.request.Request(f"{URL}/_calls/{export}", body, headers))
    except urllib.error.HTTPError as refusal:
        reply = refusal
    return reply.status, json.load(reply)


def send(export, **arguments):
    status, result = post(export, **arguments)
    assert status == 200, (export, status, result)
    return result


def log(id, name, limit, objections):
    needs = {"limit": limit, "objections": objections}
    report = {"name": name, "reach": "555", "note": "", "viewed_on": "2020-01-01", "needs": needs}
    send("viewings/log", id=id, report=report)


def deleting(id):
    """What the page would send to delete the apartment as it is now."""
    overview = json.dumps(send("overviews/one", id=id), separators=(",", ":"))
    return {"id": id, "seen": hashlib.sha256(overview.encode()).hexdigest()}


def delete_a_large_log():
    send("account/sign_in", **ADMIN)
    send("people/invite", name="Lou", email="lou@example.com", role="landlord")
    lou = next(person for person in send("people/list") if person["name"] == "Lou")
    listing = {"address": "12 Elm Street", "description": "", "asking_rent": 2000}
    id = send("apartments/add", listing=listing, landlord_id=lou["id"])
    log(id, "Priya", 1900, [])
    log(id, "Tom", 1850, [])
    for number in range(700):
        log(id, f"Guest {number}", 1900, [f"{i:060}" for i in range(50)])

    stale = deleting(id)
    log(id, "Kit", 1900, [])
    _, refusal = post("apartments/delete", **stale)
    assert refusal and refusal.get("code") == "changed_elsewhere", refusal
    assert len(send("viewings/list", id=id)) == 703

    send("apartments/delete", **deleting(id))
    assert send("overviews/list") == []


settings = {
    "ADMIN_EMAIL": ADMIN["email"],
    "ADMIN_PASSWORD": ADMIN["password"],
    "SMTP": f"127.0.0.1:{int(os.environ['PORT']) + 1}",  # Lou's invitation needn't arrive.
    "MAIL_FROM": "app@example.com",
    "SITE_URL": URL,
}
with tempfile.TemporaryDirectory() as data:
    environment = {**os.environ, **settings, "DATA": data}
    with subprocess.Popen(os.environ["PROGRAM"], env=environment, stdout=subprocess.PIPE) as server:
        try:
            assert server.stdout.readline().startswith(b"ready")
            delete_a_large_log()
        finally:
            server.terminate()
