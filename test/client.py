# Starts the built server for the scripts in this folder, and calls it as the page would.
import contextlib, http.client, json, os, subprocess, time, uuid

PORT = int(os.environ["PORT"])


# Runs the server with these settings until the block ends, and then kills it.
@contextlib.contextmanager
def running(**settings):
    with open("server.log", "a") as log:
        server = subprocess.Popen([os.environ["PROGRAM"]], env=os.environ | settings, stderr=log)
    try:
        wait_for_server()
        yield
    finally:
        server.kill()
        server.wait()


def wait_for_server():
    for _ in range(300):
        try:
            return Client().get("/healthz")
        except OSError:
            time.sleep(0.1)
    raise SystemExit("The server didn't start:\n" + open("server.log").read())


# One person's browser, which keeps its cookies.
class Client:
    def __init__(self):
        self.cookie = ""
        self.reconnect()

    def reconnect(self):
        self.connection = http.client.HTTPConnection("127.0.0.1", PORT, timeout=30)

    def request(self, method, path, body=None):
        headers = {
            "accept": "text/html" if method == "GET" else "application/json",
            "content-type": "application/json",
            "origin": f"http://127.0.0.1:{PORT}",
            "idempotency-key": str(uuid.uuid4()),
            "cookie": self.cookie,
        }
        self.connection.request(method, path, body, headers)
        reply = self.connection.getresponse()
        text = reply.read().decode()
        if given := reply.headers.get_all("set-cookie"):
            self.cookie = "; ".join(line.split(";")[0] for line in given)
        return reply.status, text

    def get(self, path):
        status, text = self.request("GET", path)
        assert status == 200, (path, status, text)
        return text

    # Returns the status and the text of the reply, even if the call is refused.
    def post(self, name, arguments):
        return self.request("POST", f"/_calls/{name}", json.dumps(arguments))

    def call(self, name, /, **arguments):
        status, text = self.post(name, arguments)
        assert status == 200, (name, status, text)
        return json.loads(text)
