"""What the scripts share. The program's path is in PROGRAM, and a free port in PORT."""
import asyncio
import contextlib
import os
import resource
import time
from datetime import datetime, timezone

PORT = int(os.environ["PORT"])
CAP_MS = 150
TEXT = "x" * 1000


def token(name):
    return f"{name}-0123456789abcdef"


def moment(at):
    return datetime.fromtimestamp(at, timezone.utc).isoformat()


def window(opens, closes):
    return f"{moment(opens)}/{moment(closes)}"


class Client:
    @classmethod
    async def sign_in(cls, role, name):
        client = cls()
        client.reader, client.writer = await asyncio.open_connection("127.0.0.1", PORT)
        reply = await client.ask(f"HELLO {token(name)}")
        assert reply == f"OK {role} {name}", reply
        return client

    def send(self, line):
        self.writer.write(f"{line}\n".encode())

    async def receive(self):
        return (await self.reader.readline()).decode().rstrip("\n")

    async def ask(self, line):
        self.send(line)
        return await self.receive()

    async def ask_for_listing(self, line):
        reply = await self.ask(line)
        assert reply.startswith("OK "), reply
        return [(await self.receive()).split(" ") for _ in range(int(reply[3:]))]


async def schedule(press, name, when, text=TEXT):
    reply = await press.ask(f"RELEASE {name} {when} {text}")
    assert reply.startswith("OK "), reply


async def share_out(publishers, names, request):
    """Awaits `request(press, name)` for each name, on all the connections at once."""

    async def do_share(i):
        return [await request(publishers[i], name) for name in names[i :: len(publishers)]]

    shares = await asyncio.gather(*map(do_share, range(len(publishers))))
    return [result for share in shares for result in share]


async def listen(gallery, round_trip, count):
    """Answers probes until `count` other lines have come, and returns those with their times."""
    heard = []
    while len(heard) < count:
        line = await gallery.receive()
        if line.startswith("PING "):
            asyncio.get_running_loop().call_later(round_trip, gallery.send, f"PONG {line[5:]}")
        else:
            heard.append((line, time.time()))
    return heard


async def finished_record(press, name):
    while (record := await press.ask_for_listing(f"RECORD {name}"))[0] != ["status", "sent"]:
        await asyncio.sleep(0.2)
    return record


def times_in(record, kind):
    return {
        words[1]: datetime.fromisoformat(words[2].replace("Z", "+00:00")).timestamp()
        for words in record
        if words[0] == kind
    }


@contextlib.contextmanager
def full_disk(broker):
    """Makes the broker's writes to files fail."""
    limits = resource.prlimit(broker.pid, resource.RLIMIT_FSIZE)
    resource.prlimit(broker.pid, resource.RLIMIT_FSIZE, (0, limits[1]))
    try:
        yield
    finally:
        resource.prlimit(broker.pid, resource.RLIMIT_FSIZE, limits)


async def with_broker(galleries, check, cap_ms=CAP_MS, time_limit=50):
    broker = await asyncio.create_subprocess_exec(
        os.environ["PROGRAM"], "--listen", f"127.0.0.1:{PORT}", "--cap-ms", str(cap_ms),
        env={
            **os.environ,
            "PUBLISHERS": f"press:{token('press')}",
            "GALLERIES": ",".join(f"{name}:{token(name)}" for name in galleries),
        },
        stdout=asyncio.subprocess.PIPE,
        restore_signals=False,  # So that a write beyond the limit fails, and doesn't raise SIGXFSZ.
    )
    try:
        assert (await broker.stdout.readline()).startswith(b"listening on")
        await asyncio.wait_for(check(broker), time_limit)
    finally:
        broker.terminate()
        await broker.wait()
    assert broker.returncode == 0


_, max_files = resource.getrlimit(resource.RLIMIT_NOFILE)
resource.setrlimit(resource.RLIMIT_NOFILE, (min(max_files, 8192), max_files))
