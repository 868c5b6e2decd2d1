#!/usr/bin/env python3
# Stops the built program, $PROGRAM, beside a slow text service, and starts it again as it exits.
import asyncio
import os
import signal
from asyncio.subprocess import DEVNULL

from harness import RATES, district, listen, sender, wait_until, write_inputs


# Ctrl-C also ends the reader of both streams, as with `2>&1 | tee log`. That mustn't end the wait.
async def check_restart():
    write_inputs(district())
    texts, _ = services = await listen()
    texts.lateness = 4
    reader, pipe = os.pipe()
    async with sender(services, log=pipe, report=pipe) as program:
        await wait_until(lambda: len(texts.sent) >= RATES["text"])
        os.close(reader)
        program.send_signal(signal.SIGINT)
        assert await asyncio.wait_for(program.wait(), 12) == 3, program.returncode
        assert len(texts.arrivals) == RATES["text"], "its requests arrive before it exits"

    texts.lateness = 0
    async with sender(services, log=DEVNULL):
        await wait_until(lambda: len(texts.arrivals) >= 4 * RATES["text"])

    assert texts.peak_rate() <= RATES["text"], texts.peak_rate()


asyncio.run(check_restart())
