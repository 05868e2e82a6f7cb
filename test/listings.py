#!/usr/bin/env python3
"""Tries OPEN on the built broker, with 2,000 galleries and the longest names.

A busy machine can make any copy late, so this only prints how long things took.
"""
import asyncio
import time

from harness import Client, finished_record, listen, schedule, times_in, window, with_broker

GALLERIES = [f"gallery-{i:04}" for i in range(2000)]
NAMES = [f"{i:064}" for i in range(20)]

# That's under 50 KB of listings. A gallery that lets its buffer fill is disconnected by the next copy.
ASKS_AT_ONCE = 25


async def next_listing(gallery, announced):
    """Returns the names in the next listing. Notes the announcements that come before it."""
    while not (line := await gallery.receive()).startswith("OK "):
        word, first, *_ = line.split(" ")
        if word == "PING":
            gallery.send(f"PONG {first}")
        else:
            assert word == "ANNOUNCE", line
            announced.append(first)
    return [(await gallery.receive()).split(" ")[0] for _ in range(int(line[3:]))]


async def keep_asking(gallery):
    """Every listing has to be whole, and have just what has been announced on this connection."""
    announced, count = [], 0
    while announced != NAMES:
        gallery.send("\n".join(["OPEN"] * ASKS_AT_ONCE))
        for _ in range(ASKS_AT_ONCE):
            listed = await next_listing(gallery, announced)
            assert listed == announced, listed
        count += ASKS_AT_ONCE
    return count


async def check_asking_during_rounds(_broker):
    eager, *crowd = [await Client.sign_in("gallery", name) for name in GALLERIES]
    listeners = asyncio.gather(*(listen(gallery, 0, count=len(NAMES)) for gallery in crowd))
    press = await Client.sign_in("publisher", "press")
    now = time.time()
    for name in NAMES:
        await schedule(press, name, window(now + 5, now + 600))

    count, _ = await asyncio.gather(keep_asking(eager), listeners)
    worst = 0
    for name in NAMES:
        record = await finished_record(press, name)
        planned, sent = times_in(record, "planned"), times_in(record, "sent")
        assert set(sent) == set(GALLERIES)
        worst = max(worst, *(sent[gallery] - planned[gallery] for gallery in sent))
    print(f"while a gallery asked {count} times, the worst copy was {worst * 1000:.0f} ms late")


async def check_asking_after_restart(_broker):
    async def ask(name):
        gallery = await Client.sign_in("gallery", name)
        gallery.send("OPEN")
        assert await next_listing(gallery, []) == NAMES

    started = time.time()
    await asyncio.gather(*map(ask, GALLERIES))
    print(f"after a restart, every gallery had its listing in {time.time() - started:.1f} s")


asyncio.run(with_broker(GALLERIES, check_asking_during_rounds))
asyncio.run(with_broker(GALLERIES, check_asking_after_restart))
