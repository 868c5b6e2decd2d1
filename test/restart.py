#!/usr/bin/env python3
# Stops the built program, $PROGRAM, beside a slow text service, and starts it again as it exits.
import asyncio
import os
import signal

from district import RATES, district, launch, listen, write_inputs


async def wait_for_size(requests, size):
    while len(requests) < size:
        await asyncio.sleep(0.05)


# Ctrl-C also ends the reader of both streams, as with `2>&1 | tee log`. That mustn't end the wait.
async def check_restart():
    write_inputs(district())
    texts, _ = services = await listen()
    texts.lateness = 4
    reader, pipe = os.pipe()
    program = await launch(services, pipe, pipe)
    try:
        await asyncio.wait_for(wait_for_size(texts.sent, RATES["text"]), 60)
        os.close(reader)
        program.send_signal(signal.SIGINT)
        assert await asyncio.wait_for(program.wait(), 12) == 3, program.returncode
        assert len(texts.arrivals) == RATES["text"], "its requests arrive before it exits"

        texts.lateness = 0
        program = await launch(services, asyncio.subprocess.DEVNULL)
        await asyncio.wait_for(wait_for_size(texts.arrivals, 4 * RATES["text"]), 60)
    finally:
        if program.returncode is None:
            program.kill()
            await program.wait()

    assert texts.peak_rate() <= RATES["text"], texts.peak_rate()


asyncio.run(check_restart())
