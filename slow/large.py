#!/usr/bin/env python3
"""Tries the built broker with 1,000 open windows, each sent to 200 galleries.

Opening them takes four minutes, so the gate doesn't run this. Run it on a quiet machine, in an
empty folder, with the program's path in PROGRAM and a free port in PORT.
"""
import asyncio
import glob
import os
import sys
import time

sys.path.insert(0, os.path.join(os.path.dirname(os.path.abspath(__file__)), "..", "test"))
from harness import (
    Client, finished_record, full_disk, listen, moment, schedule, times_in, window, with_broker,
)

FAR, QUIET, *ASKERS = GALLERIES = [f"gallery-{i:03}" for i in range(200)]
EDITIONS = [f"edition-{i:04}" for i in range(1000)]


async def open_editions(_broker):
    galleries = [await Client.sign_in("gallery", name) for name in GALLERIES]
    listeners = asyncio.gather(*(listen(gallery, 0, count=len(EDITIONS)) for gallery in galleries))
    press = await Client.sign_in("publisher", "press")
    now = time.time()
    for name in EDITIONS:
        await schedule(press, name, window(now + 9, now + 86400), "x")
    await listeners
    await finished_record(press, EDITIONS[-1])


async def check_asking_together(_broker):
    """The listings mustn't add more than 10 ms to the far gallery's head start."""
    galleries = {name: await Client.sign_in("gallery", name) for name in GALLERIES}
    press = await Client.sign_in("publisher", "press")

    async def span_of(release, notice, askers):
        opens = time.time() + notice
        await schedule(press, release, moment(opens), "x")
        for name in askers:
            asyncio.get_running_loop().call_later(opens + 0.14 - time.time(), galleries[name].send, "OPEN")

        async def hear(name):
            count = 1002 if name in askers else 1
            lines = [line for line, _ in await listen(galleries[name], 0.4 * (name == FAR), count)]
            lines.remove(f"ANNOUNCE {release} x")
            assert [line.split(" ")[0] for line in lines[1:]] == (EDITIONS if name in askers else [])

        await asyncio.gather(*map(hear, GALLERIES))
        sent = times_in(await finished_record(press, release), "sent")
        assert next(iter(sent)) == FAR and set(sent) == set(GALLERIES)
        return (max(sent.values()) - sent[FAR]) * 1000

    usual = await span_of("wren-0", 12, [])
    for release in ["wren-1", "wren-2"]:  # The first listing after a start has to read the records.
        span = await span_of(release, 3, set(ASKERS))
        print(f"a head start of {usual:.0f} ms was {span:.0f} ms when {len(ASKERS)} galleries asked")
        assert span <= usual + 10


def damage(name):
    """Overwrites 64 bytes of the first row that the store's files have under this name."""
    for path in glob.glob("data/store/*.table"):
        with open(path, "r+b") as file:
            if (at := file.read().find(name.encode())) >= 0:
                file.seek(at + 32)
                file.write(b"x" * 64)
                return
    raise AssertionError(f"{name} isn't in a file")


async def check_damaged_record(broker):
    press = await Client.sign_in("publisher", "press")
    assert await press.ask("RECORD edition-0012") == "ERR down"
    await asyncio.sleep(11)
    await schedule(press, "heron", f"now/{moment(time.time() + 25)}", "x")
    await finished_record(press, "heron")

    gallery, signed_in = await Client.sign_in("gallery", QUIET), time.time()
    [(line, at)] = await listen(gallery, 0.03, count=1)
    print(f"beside a damaged record, a returning gallery had its copy in {at - signed_in:.2f} s")
    assert line == "ANNOUNCE heron x" and at - signed_in < 3.15
    gallery.send("OPEN")
    head, *lines = [line for line, _ in await listen(gallery, 0.03, count=1001)]
    sound = [name for name in EDITIONS if name != "edition-0012"]
    assert head == "OK 1000" and [line.split(" ")[0] for line in lines] == sound + ["heron"]

    assert await press.ask("CLOSE edition-0012") == "OK"
    await finished_record(press, "heron")
    with full_disk(broker):
        assert await press.ask("CLOSE edition-0999") == "ERR down"
    await asyncio.sleep(5)
    assert "closed" in [words[0] for words in await press.ask_for_listing("RECORD edition-0999")]


asyncio.run(with_broker(GALLERIES, open_editions, cap_ms=0, time_limit=600))
asyncio.run(with_broker(GALLERIES, check_asking_together))
damage("edition-0012")
asyncio.run(with_broker(GALLERIES, check_damaged_record))
