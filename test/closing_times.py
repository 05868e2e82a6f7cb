#!/usr/bin/env python3
"""Tries closing times on the built broker, with 2,000 galleries and the longest announcement.

A busy machine can make any copy late, so this only prints how long things took.
"""
import asyncio
import time

from harness import TEXT, Client, finished_record, listen, schedule, share_out, window, with_broker

GALLERIES = [f"gallery-{i:04}" for i in range(2000)]


async def hear_heron(name, delay):
    """Signs in after the delay, and returns how long the announcement took from then."""
    await asyncio.sleep(delay)
    gallery = await Client.sign_in("gallery", name)
    signed_in = time.time()
    [(line, at)] = await listen(gallery, 0.02, count=1)
    assert line == f"ANNOUNCE heron {TEXT}", line
    return gallery, at - signed_in


async def check_returning_galleries(_broker):
    """All but one of the galleries return in five seconds, and the window is closed for the last."""
    press = await Client.sign_in("publisher", "press")
    now = time.time()
    await schedule(press, "heron", window(now + 2, now + 600))
    await finished_record(press, "heron")

    *returning, last = GALLERIES
    heard = await asyncio.gather(*(hear_heron(name, i / 400) for i, name in enumerate(returning)))
    assert await press.ask("CLOSE heron") == "OK"

    # A round that's still being sent would finish with a copy for whoever has just signed in.
    while any(words[-1] == "sending" for words in await press.ask_for_listing("RECORD heron")):
        await asyncio.sleep(0.2)
    listeners = [listen(gallery, 0, count=1) for gallery, _ in heard]
    listeners.append(listen(await Client.sign_in("gallery", last), 0, count=1))
    done, waiting = await asyncio.wait(map(asyncio.create_task, listeners), timeout=3.5)
    assert not done, [task.result() for task in done]
    for task in waiting:
        task.cancel()

    record = await press.ask_for_listing("RECORD heron")
    assert sorted(words[1] for words in record if words[0] == "sent") == returning
    assert [words[1] for words in record if words[0] == "unreached"] == [last]
    rounds = [words[2] for words in record if words[0] == "round"]
    assert set(rounds) == {"sent"}
    print(f"{len(rounds)} later rounds, and the longest wait was {max(t for _, t in heard):.2f} s")


async def check_expiry(_broker):
    """10,000 releases share a short window. Those that don't fit mustn't strand one behind them."""
    publishers = [await Client.sign_in("publisher", "press") for _ in range(200)]
    names = [f"print-{i}" for i in range(10_000)]
    opens = time.time() + 12
    short = window(opens, opens + 5)
    await share_out(publishers, names, lambda each, name: schedule(each, name, short))
    press = publishers[0]
    await schedule(press, "kept", window(opens + 5, opens + 60), "x")
    await finished_record(press, "kept")
    print(f"the release after 10,000 that expired was out in {time.time() - opens - 5:.1f} s")

    statuses = [(await press.ask_for_listing(f"RECORD {name}"))[0][1] for name in names]
    assert set(statuses) == {"sent", "expired"} and statuses.count("sent") <= 13


asyncio.run(with_broker(GALLERIES, check_returning_galleries))
asyncio.run(with_broker(GALLERIES, check_expiry))
