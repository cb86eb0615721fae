"""What the scripts share: running the built server, and calling it and its database."""
import contextlib, json, os, subprocess, time, urllib.error, urllib.request
from decimal import Decimal

ADMIN_TOKEN = "a token that only these tests use"
PSQL = ["psql", "-qAt", "-v", "ON_ERROR_STOP=1", os.environ["DATABASE_URL"]]


def call(method, path, body=None, status=200, token=ADMIN_TOKEN):
    request = urllib.request.Request(
        os.environ["URL"] + path,
        method=method,
        data=None if body is None else json.dumps(body, separators=(",", ":")).encode(),
        headers={"authorization": f"Bearer {token}", "content-type": "application/json"},
    )
    began = time.monotonic()
    try:
        reply = urllib.request.urlopen(request, timeout=120)
    except urllib.error.HTTPError as refusal:
        reply = refusal
    text = reply.read()
    print(f"  {time.monotonic() - began:6.2f} s {len(text):9} bytes  {method} {path[:24]}", flush=True)
    assert reply.status == status, (reply.status, text[:200])
    return json.loads(text, parse_float=Decimal) if text else None


def sql(statements):
    return subprocess.run(PSQL, input=statements, stdout=subprocess.PIPE, text=True, check=True).stdout


def replace_rows(tables):
    """Takes each table's rows, parents first. It's by SQL, since a request each would take minutes."""
    lines = [f"delete from {table};" for table in reversed(tables)]
    for table, rows in tables.items():
        lines.append(f"copy {table} from stdin;")
        lines += ["\t".join("\\N" if cell is None else str(cell) for cell in row) for row in rows]
        lines += ["\\.", f"analyze {table};"]
    sql("\n".join(lines))


def count_sessions(condition):
    return int(sql(f"select count(*) from pg_stat_activity where datname = current_database() and {condition}"))


def count_waiting():
    return count_sessions("wait_event_type = 'Lock'")


def wait_for(is_ready):
    for _ in range(600):
        if is_ready():
            return
        time.sleep(0.05)
    raise SystemExit("it never happened")


@contextlib.contextmanager
def holding(statement):
    """Runs a statement in a transaction that keeps its locks until the block ends, and then commits."""
    with subprocess.Popen(PSQL, stdin=subprocess.PIPE, stdout=subprocess.DEVNULL, text=True) as holder:
        print(f"begin; {statement}; select 'held';", file=holder.stdin, flush=True)
        wait_for(lambda: count_sessions("state = 'idle in transaction' and query like '%held%'") == 1)
        yield
        print("commit;", file=holder.stdin, flush=True)


def wait_until_ready():
    for _ in range(600):
        try:
            return urllib.request.urlopen(os.environ["URL"] + "/healthz")
        except OSError:
            time.sleep(0.1)
    raise SystemExit("the server didn't start")


@contextlib.contextmanager
def running_server():
    server = subprocess.Popen([os.environ["PROGRAM"]], env={**os.environ, "ADMIN_TOKEN": ADMIN_TOKEN})
    try:
        wait_until_ready()
        yield
    finally:
        server.terminate()
        server.wait()
