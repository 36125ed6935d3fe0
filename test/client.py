"""Starts the built server for a script, and calls it. Numbers are read exactly."""
import contextlib
import http.client
import json
import os
import subprocess
import time
from concurrent import futures
from decimal import Decimal

TOKEN = "the-admin-token-for-scripts"
PORT = int(os.environ["PORT"])


class Encoded(str):
    """JSON that's already written, for a large body that's sent many times."""


def encode(value):
    if isinstance(value, Encoded):
        return value
    if isinstance(value, dict):
        return "{" + ",".join(f"{json.dumps(k)}:{encode(v)}" for k, v in value.items()) + "}"
    if isinstance(value, list):
        return "[" + ",".join(map(encode, value)) + "]"
    return f"{value:f}" if isinstance(value, Decimal) else json.dumps(value, ensure_ascii=False)


def call(method, path, body=None, status=204):
    """Checks the reply's status, and returns its body."""
    headers = {"Content-Type": "application/json", "Authorization": f"Bearer {TOKEN}"}
    with contextlib.closing(http.client.HTTPConnection("127.0.0.1", PORT, timeout=300)) as link:
        link.request(method, path, None if body is None else encode(body).encode(), headers)
        reply = link.getresponse()
        text = reply.read().decode()
    assert reply.status == status, (method, path, reply.status, text[:300])
    is_json = "json" in reply.getheader("content-type", "")
    return json.loads(text, parse_float=Decimal) if is_json else text


def timed(method, path, status):
    """The server has to stay healthy meanwhile, which it isn't if a core is held for a second."""
    began = time.monotonic()
    with futures.ThreadPoolExecutor(50) as pool:
        reply, probes = pool.submit(call, method, path, status=status), []
        while futures.wait([reply], timeout=0.05).not_done:
            probes.append(pool.submit(call, "GET", "/healthz", status=200))
    for probe in probes:
        probe.result()
    print(f"{method} …{path[-24:]}: {time.monotonic() - began:.1f} s")
    return reply.result()


@contextlib.contextmanager
def server(schema=None):
    """With a new schema's name, it keeps its tables there, so one script can start afresh several times."""
    url = os.environ["DATABASE_URL"]
    if schema:
        psql('create schema :"schema"', schema)
        url += f"{'&' if '?' in url else '?'}schema={schema}"
    process = subprocess.Popen([os.environ["PROGRAM"]], env={**os.environ, "ADMIN_TOKEN": TOKEN, "DATABASE_URL": url})
    try:
        for _ in range(1200):
            assert process.poll() is None, "the server stopped"
            try:
                call("GET", "/healthz", status=200)
                break
            except ConnectionRefusedError:
                time.sleep(0.05)
        yield process
    finally:
        process.terminate()
        process.wait()


def best_time(path, tries=3):
    """The quickest of several, since other scripts share the machine."""
    times = []
    for _ in range(tries):
        began = time.monotonic()
        call("GET", path, status=200)
        times.append(time.monotonic() - began)
    return min(times)


def psql(script, schema):
    """The script can use the schema's name as :'schema' for a string, or as :"schema" for an identifier."""
    command = ["psql", "-Xq", "-v", "ON_ERROR_STOP=1", "-v", f"schema={schema}", os.environ["DATABASE_URL"]]
    subprocess.run(command, input=script, text=True, check=True)


def analyze(schema="public"):
    """Updates Postgres's statistics, as it does by itself now and then, and keeps it from doing so again."""
    psql(r"""
        select format('alter table %I.%I set (autovacuum_enabled = off); analyze %1$I.%2$I', schemaname, tablename)
        from pg_tables where schemaname = :'schema' \gexec
        """, schema)
