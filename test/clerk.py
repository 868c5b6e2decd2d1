#!/usr/bin/env python3
# Takes an entry back while the built program, $PROGRAM, is held up by a log that nobody is reading.
# Whichever command then reports has to allow for that.
import asyncio
import os
import signal

from harness import (
    command, district, finish, full_pipe, listen, running, sender, wait_until, write_inputs,
)

MARIA = ["Maria", "--household", "home 1"]


async def prepare(record, households):
    households[0]["guardians"][0]["phones"].append("555-0100")  # A slip, which is logged first.
    write_inputs(households)
    assert (await command(record, "--prepare")).code == 0
    assert (await command(record, "--confirm", *MARIA)).code == 0
    with open(record, "a") as file:
        file.write("{\n")  # An unreadable line, which even --status warns of.


async def check_report(option):
    record = option.strip("-")
    await prepare(record, district()[1:2])
    reader, pipe = full_pipe()
    async with running("--record", record, option, log=pipe) as program:
        os.close(pipe)
        await asyncio.sleep(1)
        assert (await command(record, "--withdraw", *MARIA)).code == 0
        with open(reader, "rb") as file:
            log = await asyncio.wait_for(asyncio.to_thread(file.read), 60)
        code, report, _ = await finish(program)

    assert code == 1 and "Ana (home 1): Maria +" in report, (option, report)
    assert log.count(b"unreadable line") == 1, log.lstrip(b".")


# The log holds up a run's list for half a second.
async def check_stop():
    await prepare("stop", district()[1:3])
    services = await listen()
    async with sender(services, "--record", "stop", "--resume", log=full_pipe()[1]) as program:
        await wait_until(lambda: "started" in open("stop").read())
        await asyncio.sleep(1)
        program.send_signal(signal.SIGINT)
        heading = asyncio.create_task(program.stdout.readline())
        await asyncio.sleep(0.1)
        assert (await command("stop", "--withdraw", *MARIA)).code == 0
        await asyncio.sleep(0.1)
        was_in_time = not heading.done()  # It may not be, on a busy machine.
        await asyncio.wait_for(heading, 60)
        code, report, _ = await finish(program)

    assert code == 1, code
    assert "Ana (home 1)" in report or not was_in_time, report


for check in [lambda: check_report("--resume"), lambda: check_report("--status"), check_stop]:
    asyncio.run(check())
