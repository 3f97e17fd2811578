#!/usr/bin/env python3
# Starts the built server on a small store that commit 33155d1 saved, before piles had a reading on
# the ground. Ann and Bo joined it by themselves. Her 400 kg of scraps and his 300 kg of chips were
# accepted together for North, and the scraps were weighed in.
import http.client, json, os, pathlib, subprocess, tempfile, time, uuid, zipfile

PORT = int(os.environ["PORT"])


def request(method, path, cookie="", body=None):
    headers = {
        "accept": "text/html" if method == "GET" else "application/json",
        "content-type": "application/json",
        "origin": f"http://127.0.0.1:{PORT}",
        "idempotency-key": str(uuid.uuid4()),
        "cookie": cookie,
    }
    connection = http.client.HTTPConnection("127.0.0.1", PORT, timeout=30)
    connection.request(method, path, body, headers)
    reply = connection.getresponse()
    text = reply.read().decode()
    assert reply.status == 200, (path, reply.status, text)
    return reply, text


def wait_for_server():
    for _ in range(300):
        try:
            return request("GET", "/healthz")
        except OSError:
            time.sleep(0.1)
    raise SystemExit("The server didn't start.")


def sign_in(name):
    details = {"email": f"{name}@example.com", "password": "a-long-password"}
    reply, _ = request("POST", "/_calls/account/sign_in", body=json.dumps(details))
    return "; ".join(line.split(";")[0] for line in reply.headers.get_all("set-cookie"))


with tempfile.TemporaryDirectory() as data:
    zipfile.ZipFile(pathlib.Path(__file__).parent / "data/joined_by_themselves.zip").extractall(data)
    server = subprocess.Popen([os.environ["PROGRAM"]], env=dict(os.environ, DATA=data, DATA_THERE="1"))
    try:
        wait_for_server()
        for name in ["ann", "bo"]:
            cookie = sign_in(name)
            [north] = json.loads(request("POST", "/_calls/piles/list", cookie, "{}")[1])
            assert north["held"] == {"kg": 700, "water": 38_000}, north
            assert north["ground"] == {"kg": 400, "water": 32_000}, north

            # The server draws the first screen.
            _, yard = request("GET", "/", cookie)
            assert "Too wet on the ground" in yard and "400 kg at 80.0%" in yard
    finally:
        server.kill()
        server.wait()
