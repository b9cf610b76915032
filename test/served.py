# Lets a script start two copies of the built server on one database, and call them.
import http.client
import json
import os
import subprocess
from contextlib import contextmanager
from fractions import Fraction

ADMIN_TOKEN = "an-admin-token-for-this-script"
PORTS = [int(os.environ["PORT"]), int(os.environ["PORT"]) + 1]


@contextmanager
def two_servers(**second_settings):
    servers = []
    try:
        for port, own in zip(PORTS, [{}, second_settings]):
            settings = {**os.environ, "PORT": str(port), "ADMIN_TOKEN": ADMIN_TOKEN, **own}
            servers.append(subprocess.Popen([os.environ["PROGRAM"]], env=settings, stdout=subprocess.PIPE, text=True))
            assert servers[-1].stdout.readline().startswith("ready"), "the server didn't start"
        yield
    finally:
        for server in servers:
            server.kill()


class Refused(Exception):
    """Its one argument is the error's code."""


class NotFound(Exception):
    pass


def send(method, path, body, port, token, more_headers=None):
    connection = http.client.HTTPConnection("127.0.0.1", port, timeout=60)
    headers = {"Content-Type": "application/json", "Authorization": f"Bearer {token}", **(more_headers or {})}
    connection.request(method, path, None if body is None else json.dumps(body, default=float), headers)
    reply = connection.getresponse()
    text = reply.read()
    connection.close()
    return reply.status, text


def call(method, path, body=None, port=PORTS[0], token=ADMIN_TOKEN):
    status, text = send(method, path, body, port, token)
    if status in (409, 422):
        raise Refused(json.loads(text)["code"])
    if status == 404:
        raise NotFound(method, path)
    assert status < 300, (method, path, status, text)
    return json.loads(text, parse_float=Fraction) if text else None


def items(path, token=ADMIN_TOKEN):
    """Reads every page of a list."""
    found, after = [], ""
    while after is not None:
        page = call("GET", f"{path}{'&' if '?' in path else '?'}after={after}", token=token)
        found, after = found + page["items"], page.get("next")
    return found
