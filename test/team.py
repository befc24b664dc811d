"""Starts the built server for a script, and calls it as the people on a team."""
import contextlib
import http.cookiejar
import json
import os
import re
import subprocess
import time
import urllib.error
import urllib.request

URL = os.environ["URL"].rstrip("/")
PASSWORD = "a-password"


class Refused(Exception):
    def __init__(self, status, body):
        super().__init__(status, body)
        self.body = body


class Person:
    def __init__(self):
        # Browsers send a secure cookie to the loopback address, so this does too.
        self.cookies = http.cookiejar.CookieJar(http.cookiejar.DefaultCookiePolicy(secure_protocols=["http"]))
        self.browser = urllib.request.build_opener(
            urllib.request.ProxyHandler({}), urllib.request.HTTPCookieProcessor(self.cookies)
        )

    def call(self, export, **arguments):
        headers = {"content-type": "application/json", "origin": URL}
        request = urllib.request.Request(f"{URL}/_calls/{export}", json.dumps(arguments).encode(), headers)
        try:
            with self.browser.open(request, timeout=60) as reply:
                return json.load(reply)
        except urllib.error.HTTPError as error:
            raise Refused(error.code, error.read().decode()) from None

    def invite(self, name, role="reviewer"):
        """Returns a new teammate, who has followed the link that the server printed for them."""
        email, teammate = f"{name}@example.com", Person()
        self.call("people/invite", name=name, email=email, role=role)
        link = wait_for(lambda: re.search(rf'to "{email}".*?/reset#(\w+)"', read_log(), re.DOTALL))
        teammate.call("reset/set_password", code=link[1], password=PASSWORD)
        teammate.call("account/sign_in", email=email, password=PASSWORD)
        return teammate


def read_log():
    with open("server.log") as log:
        return log.read()


def wait_for(find):
    for _ in range(600):
        if found := find():
            return found
        time.sleep(0.1)
    raise SystemExit("It didn't happen within a minute.")


def is_up(person):
    try:
        person.browser.open(f"{URL}/healthz", timeout=5).close()
    except OSError:
        return False
    return True


@contextlib.contextmanager
def running_server(saves_per_second=100_000):
    """Gives its admin, who is signed in. Scripts fill a register quickly, so pass None for the usual limit."""
    email, admin = "admin@example.com", Person()
    settings = {"DATA": "data", "SMTP": "log", "ADMIN_EMAIL": email, "ADMIN_PASSWORD": PASSWORD}
    if saves_per_second:
        settings["SAVES_PER_SECOND"] = str(saves_per_second)
    with open("server.log", "w") as log:
        server = subprocess.Popen([os.environ["PROGRAM"]], env=os.environ | settings, stderr=log)
    try:
        wait_for(lambda: is_up(admin))
        admin.call("account/sign_in", email=email, password=PASSWORD)
        yield admin
    finally:
        server.terminate()
        server.wait()
