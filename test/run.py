#!/usr/bin/env python3
"""Tries the built broker on real sockets, with its path in PROGRAM and a free port in PORT."""
import asyncio
import os

PORT = int(os.environ["PORT"])


def token(name):
    return f"{name}-0123456789abcdef"


class Client:
    @classmethod
    async def sign_in(cls, role, name):
        client = cls()
        client.reader, client.writer = await asyncio.open_connection("127.0.0.1", PORT)
        reply = await client.ask(f"HELLO {token(name)}")
        assert reply == f"OK {role} {name}", reply
        return client

    def send(self, line):
        self.writer.write(f"{line}\n".encode())

    async def receive(self):
        return (await self.reader.readline()).decode().rstrip("\n")

    async def ask(self, line):
        self.send(line)
        return await self.receive()


async def check_broker():
    press = await Client.sign_in("publisher", "press")
    oslo = await Client.sign_in("gallery", "oslo")
    assert await oslo.receive() == "PING 1"
    assert (await press.ask("RELEASE heron now Heron, edition of 40")).startswith("OK ")


async def main():
    broker = await asyncio.create_subprocess_exec(
        os.environ["PROGRAM"], "--listen", f"127.0.0.1:{PORT}",
        env={
            **os.environ,
            "PUBLISHERS": f"press:{token('press')}",
            "GALLERIES": f"oslo:{token('oslo')}",
        },
        stdout=asyncio.subprocess.PIPE,
    )
    try:
        assert (await broker.stdout.readline()).startswith(b"listening on")
        await asyncio.wait_for(check_broker(), 120)
    finally:
        broker.terminate()
        await broker.wait()
    assert broker.returncode == 0


asyncio.run(main())
