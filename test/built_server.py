"""What the scripts share: starting the built server, and calling it as its admin."""
import http.client
import json
import os
import subprocess
import threading
import time

PORT = int(os.environ["PORT"])
cookie = ""
client = threading.local()


def post(export, **arguments):
    # A connection is used again only straight away, since the server closes one that's idle.
    if time.monotonic() >= getattr(client, "idle_at", 0):
        client.connection = http.client.HTTPConnection("127.0.0.1", PORT, timeout=60)
    connection = client.connection
    headers = {"content-type": "application/json", "cookie": cookie, "origin": os.environ["URL"]}
    connection.request("POST", "/_calls/" + export, json.dumps(arguments), headers)
    reply = connection.getresponse()
    client.idle_at = time.monotonic() + 1
    return reply, json.loads(reply.read() or "null")


def call(export, **arguments):
    reply, body = post(export, **arguments)
    assert reply.status == 200, (export, reply.status, body)
    return body


def sign_in():
    global cookie
    for _ in range(300):
        try:
            reply, _ = post("account/sign_in", email="admin@example.com", password="tulips-in-rows")
            cookie = reply.getheader("set-cookie").split(";")[0]
            return
        except ConnectionError:
            time.sleep(0.1)
    raise SystemExit("the server didn't start")


def wall_time(moment):
    return f"{moment:%Y-%m-%d %H:%M}"


def timed(export, **arguments):
    start = time.monotonic()
    body = call(export, **arguments)
    seconds = time.monotonic() - start
    print(f"{export}: {seconds * 1000:.0f} ms")
    assert seconds < 5, "a screen would hang"
    return body


def run(check):
    settings = {"ADMIN_EMAIL": "admin@example.com", "ADMIN_PASSWORD": "tulips-in-rows"}
    server = subprocess.Popen([os.environ["PROGRAM"]], env=os.environ | settings, stderr=subprocess.DEVNULL)
    try:
        sign_in()
        check()
    finally:
        server.terminate()
        server.wait()
