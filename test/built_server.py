"""Starts and calls the built server, for the scripts in this folder."""
import json, os, subprocess, time, urllib.request

PASSWORD = "a-long-test-password"


def client():
    opener = urllib.request.build_opener(
        urllib.request.ProxyHandler({}), urllib.request.HTTPCookieProcessor())

    def call(export, **arguments):
        request = urllib.request.Request(
            f"{os.environ['URL']}/_calls/{export}", json.dumps(arguments).encode(),
            {"content-type": "application/json", "origin": os.environ["URL"]})
        return json.loads(opener.open(request, timeout=60).read() or "null")

    return call


def signed_in(name):
    call = client()
    call("account/sign_in", email=f"{name}@example.com", password=PASSWORD)
    return call


def eventually(attempt):
    for _ in range(300):
        try:
            return attempt()
        except (OSError, IndexError):
            time.sleep(0.1)
    return attempt()


def run(play):
    settings = dict(os.environ, ADMIN_EMAIL="admin@example.com", ADMIN_PASSWORD=PASSWORD, SMTP="log")
    with open("server.log", "w") as log:
        server = subprocess.Popen([os.environ["PROGRAM"]], env=settings, stdout=log, stderr=log)
        try:
            play()
        finally:
            server.terminate()
            server.wait()
