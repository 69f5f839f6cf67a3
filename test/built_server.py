"""What the scripts share: starting the built server, and calling it as the page does."""
import http.cookiejar
import json
import os
import re
import subprocess
import time
import urllib.error
import urllib.request
import uuid

PASSWORD = "a-password"


class Person:
    def __init__(self):
        cookies = urllib.request.HTTPCookieProcessor(http.cookiejar.CookieJar())
        self.opener = urllib.request.build_opener(cookies, urllib.request.ProxyHandler({}))

    def get(self, path):
        return self.opener.open(os.environ["URL"] + path, timeout=60).read().decode()

    def call(self, export, /, **arguments):
        request = urllib.request.Request(
            f"{os.environ['URL']}/_calls/{export}",
            json.dumps(arguments).encode(),
            {"content-type": "application/json", "idempotency-key": str(uuid.uuid4())},
        )
        try:
            return json.loads(self.opener.open(request, timeout=60).read() or "null")
        except urllib.error.HTTPError as refusal:
            raise AssertionError(f"{export}: {refusal.read().decode()}") from None


def eventually(attempt):
    for _ in range(100):
        try:
            return attempt()
        except (OSError, IndexError):
            time.sleep(0.1)
    return attempt()


def invite(planner, name, shown=None, role="counter"):
    """Returns a new person, who has used the link that a server with no mail relay prints."""
    person, email = Person(), f"{name.lower()}@example.com"
    planner.call("people/invite", name=shown or name, email=email, role=role)
    link = rf'to "{email}".*?/reset#(\w+)'
    code = eventually(lambda: re.findall(link, open("server.log").read(), re.DOTALL)[0])
    person.call("reset/set_password", code=code, password=PASSWORD)
    person.call("account/sign_in", email=email, password=PASSWORD)
    return person


def stop_names(count, filler="🚋"):
    """Each is filled out to the longest that a name can be."""
    return [f"Stop {i:03}".ljust(60, filler) for i in range(count)]


def add_line(planner, name, stops, capacity=2000):
    """Returns the new line's outbound route."""
    details = dict(name=name, color="red", capacity=capacity, stops="\n".join(stops), is_retired=False)
    return dict(line_id=planner.call("lines/add", details=details), direction="outbound")


def timed(what, work):
    start = time.monotonic()
    result = work()
    print(f"{what}: {time.monotonic() - start:.2f} s")
    return result


def run(*trials):
    """Starts the server in the current folder, and calls each trial in turn with its admin."""
    settings = dict(os.environ, SMTP="log", ADMIN_EMAIL="admin@example.com", ADMIN_PASSWORD=PASSWORD)
    with open("server.log", "w") as log:
        server = subprocess.Popen([os.environ["PROGRAM"]], env=settings, stdout=log, stderr=log)
        try:
            admin = Person()
            eventually(lambda: admin.get("/healthz"))
            admin.call("account/sign_in", email="admin@example.com", password=PASSWORD)
            for trial in trials:
                trial(admin)
        finally:
            server.terminate()
            server.wait()
