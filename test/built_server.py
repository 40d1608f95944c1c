"""What the scripts share: starting the built server, and calling it."""
import json
import os
import re
import subprocess
import time
import urllib.request

URL, PASSWORD = os.environ["URL"], "a-long-password"


def start_server():
    settings = {"ADMIN_EMAIL": "admin@example.com", "ADMIN_PASSWORD": PASSWORD, "SMTP": "log"}
    with open("server.log", "a") as log:
        return subprocess.Popen([os.environ["PROGRAM"]], env=os.environ | settings, stdout=log, stderr=log)


def wait_for(attempt):
    for _ in range(600):
        try:
            return attempt()
        except (OSError, IndexError):
            time.sleep(0.1)
    return attempt()


def browser():
    """Returns a function that calls an export, and keeps its own cookies."""
    opener = urllib.request.build_opener(urllib.request.ProxyHandler({}), urllib.request.HTTPCookieProcessor())

    def call(export, **arguments):
        headers = {"content-type": "application/json", "origin": URL}
        request = urllib.request.Request(f"{URL}/_calls/{export}", json.dumps(arguments).encode(), headers)
        return json.loads(opener.open(request, timeout=60).read() or "null")

    return call


def join(name):
    """With SMTP=log, the server prints each code in its log."""
    call, email = browser(), f"{name}@example.com"
    call("account/join", name=name, email=email, password=PASSWORD, code=None)
    mail = re.compile(rf'to "{email}".*\n.* mail: +(\S+)\n')
    code = wait_for(lambda: mail.findall(open("server.log").read())[0])
    call("account/join", name=name, email=email, password=PASSWORD, code=code)
    return call


def sheet(card, ruled_out=()):
    return [
        [{"points": points, "is_ruled_out": (t, c) in ruled_out} for c, points in enumerate(row)]
        for t, row in enumerate(card)
    ]
