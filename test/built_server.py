"""Starting and calling the built server, for the scripts beside this file."""
import json
import os
import subprocess
import urllib.error
import urllib.request

PASSWORD = "a long password"


def start(time_zone):
    settings = dict(os.environ, STEWARD_NAME="sam", STEWARD_PASSWORD=PASSWORD, TIME_ZONE=time_zone)
    server = subprocess.Popen([os.environ["PROGRAM"]], env=settings, stdout=subprocess.PIPE)
    assert server.stdout.readline(), "the server didn't start"
    return server


def call(member, method, path, body=None, status=200):
    headers = {"content-type": "application/json"}
    if member:
        headers["authorization"] = f"Bearer {member['token']}"
    data = None if body is None else json.dumps(body).encode()
    request = urllib.request.Request(os.environ["URL"] + path, data, headers, method=method)
    try:
        reply = urllib.request.urlopen(request, timeout=60)
    except urllib.error.HTTPError as refusal:
        reply = refusal
    text = reply.read()
    assert reply.status == status, (method, path, reply.status, text)
    return json.loads(text) if text else None
