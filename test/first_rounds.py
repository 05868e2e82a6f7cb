#!/usr/bin/env python3
"""Tries sending and canceling on the built broker, with 2,000 galleries and the longest text.

A busy machine can make any copy late, so this checks order and earliness, and only prints how late
the copies were.
"""
import asyncio
import time

from harness import (
    CAP_MS, TEXT, Client, finished_record, full_disk, listen, moment, schedule, share_out, times_in,
    with_broker,
)

# Each gallery's round trip, in seconds. Those in the crowd are all beyond the cap, so they tie.
CROWD = [f"crowd-{i:04}" for i in range(1998)]
ROUND_TRIPS = {"near": 0, "middle": 0.1, **{name: 0.4 for name in CROWD}}

# The same galleries, when the crowd is nearby and so has to wait for its copies.
NEAR_CROWD_ROUND_TRIPS = {**{name: 0 for name in ROUND_TRIPS}, "middle": 0.4}


def check_record(record, opens):
    """Returns the gallery that went first."""
    planned, sent = times_in(record, "planned"), times_in(record, "sent")
    assert list(sent) == list(planned) and set(sent) == set(ROUND_TRIPS)
    assert list(sent)[-2:] == ["middle", "near"]
    assert all(opens <= planned[name] <= sent[name] for name in sent)
    assert round((planned["near"] - min(planned.values())) * 1000) <= CAP_MS
    late = {name: (sent[name] - planned[name]) * 1000 for name in sent}
    print(f"the last copy was {late['near']:.2f} ms late, and the worst {max(late.values()):.2f} ms")
    return next(iter(sent))


async def make_releases(round_trips, windows):
    """Checks that every gallery hears each release, in order, and returns their records."""
    listeners = []
    for name, round_trip in round_trips.items():
        gallery = await Client.sign_in("gallery", name)
        listeners.append(asyncio.create_task(listen(gallery, round_trip, count=len(windows))))

    press = await Client.sign_in("publisher", "press")
    for name, opens in windows.items():
        await schedule(press, name, moment(opens))

    opens_by_line = {f"ANNOUNCE {name} {TEXT}": opens for name, opens in windows.items()}
    for heard in await asyncio.gather(*listeners):
        assert {line for line, _ in heard} == set(opens_by_line)
        assert [opens_by_line[line] for line, _ in heard] == sorted(windows.values())
        assert all(at >= opens_by_line[line] for line, at in heard)

    return {name: await finished_record(press, name) for name in windows}


async def check_two_releases(_broker):
    now = int(time.time())
    windows = {"heron": now + 13, "egret": now + 15}
    records = await make_releases(ROUND_TRIPS, windows)
    firsts = [check_record(records[name], windows[name]) for name in windows]
    assert firsts == CROWD[:2], firsts


async def check_shared_window(_broker):
    """A copy that waits behind another release's adds to the head start of those that have left."""
    opens = int(time.time()) + 13
    records = await make_releases(NEAR_CROWD_ROUND_TRIPS, {f"print-{i}": opens for i in range(8)})
    times = [times_in(record, "sent").values() for record in records.values()]
    spans = sorted((min(each), max(each)) for each in times)
    longest = max(last - first for first, last in spans) * 1000
    print(f"with eight releases in one window, the longest head start was {longest:.0f} ms")
    assert all(last <= following for (_, last), (following, _) in zip(spans, spans[1:]))


async def check_held_releases(broker):
    """Cancels 10,000 releases while no file can be written. One more isn't canceled."""
    listener = asyncio.create_task(listen(await Client.sign_in("gallery", "near"), 0, count=1))
    press = await Client.sign_in("publisher", "press")
    names = [f"held-{i}" for i in range(10_000)]
    publishers = [await Client.sign_in("publisher", "press") for _ in range(200)]

    opens = int(time.time()) + 13
    await share_out(publishers, names, lambda each, name: schedule(each, name, moment(opens)))
    await schedule(press, "kept", moment(opens))

    with full_disk(broker):
        replies = await share_out(publishers, names, lambda each, name: each.ask(f"CANCEL {name}"))
        assert set(replies) == {"ERR down"}
        await asyncio.sleep(opens + 1 - time.time())

    mended = time.time()
    assert [line for line, _ in await listener] == [f"ANNOUNCE kept {TEXT}"]
    for name in names:
        while (status := (await press.ask_for_listing(f"RECORD {name}"))[0][1]) == "scheduled":
            await asyncio.sleep(0.1)
        assert status == "canceled", status
    print(f"10,000 held releases were canceled, and read back, in {time.time() - mended:.1f} s")


asyncio.run(with_broker(ROUND_TRIPS, check_two_releases))
asyncio.run(with_broker(ROUND_TRIPS, check_shared_window))
asyncio.run(with_broker(ROUND_TRIPS, check_held_releases))
