#!/usr/bin/env python3
"""Tries the built broker with 1,000 open windows, each sent to 200 galleries.

Opening them takes four minutes, so the gate doesn't run this. Run it on a quiet machine, in an
empty folder, with the program's path in PROGRAM and a free port in PORT.
"""
import asyncio
import os
import sys
import time

sys.path.insert(0, os.path.join(os.path.dirname(os.path.abspath(__file__)), "..", "test"))
from harness import Client, finished_record, listen, times_in, window, with_broker

FAR, QUIET, *ASKERS = GALLERIES = [f"gallery-{i:03}" for i in range(200)]
EDITIONS = [f"edition-{i:04}" for i in range(1000)]


async def open_editions(_broker):
    galleries = [await Client.sign_in("gallery", name) for name in GALLERIES]
    listeners = asyncio.gather(*(listen(gallery, 0, count=len(EDITIONS)) for gallery in galleries))
    press = await Client.sign_in("publisher", "press")
    now = time.time()
    for name in EDITIONS:
        assert (await press.ask(f"RELEASE {name} {window(now + 9, now + 86400)} x")).startswith("OK ")
    await listeners
    await finished_record(press, EDITIONS[-1])


async def check_asking_together(_broker):
    """The listings mustn't add more than 10 ms to the far gallery's head start."""
    galleries = {name: await Client.sign_in("gallery", name) for name in GALLERIES}
    press = await Client.sign_in("publisher", "press")

    async def span_of(release, notice, askers):
        opens = time.time() + notice
        moment = window(opens, opens).split("/")[0]
        assert (await press.ask(f"RELEASE {release} {moment} x")).startswith("OK ")
        for name in askers:
            asyncio.get_running_loop().call_later(opens + 0.14 - time.time(), galleries[name].send, "OPEN")

        async def hear(name):
            count = 1002 if name in askers else 1
            lines = [line for line, _ in await listen(galleries[name], 0.4 * (name == FAR), count)]
            lines.remove(f"ANNOUNCE {release} x")
            assert [line.split(" ")[0] for line in lines[1:]] == (EDITIONS if name in askers else [])

        await asyncio.gather(*map(hear, GALLERIES))
        sent = times_in(await finished_record(press, release), "sent")
        assert next(iter(sent)) == FAR and set(sent) == set(GALLERIES)
        return (max(sent.values()) - sent[FAR]) * 1000

    usual = await span_of("wren-0", 12, [])
    for release in ["wren-1", "wren-2"]:  # The first listing after a start has to read the records.
        span = await span_of(release, 3, set(ASKERS))
        print(f"a head start of {usual:.0f} ms was {span:.0f} ms when {len(ASKERS)} galleries asked")
        assert span <= usual + 10


asyncio.run(with_broker(GALLERIES, open_editions, cap_ms=0, time_limit=600))
asyncio.run(with_broker(GALLERIES, check_asking_together))
