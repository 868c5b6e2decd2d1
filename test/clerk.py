#!/usr/bin/env python3
# Takes an entry back while the built program, $PROGRAM, is held up by a log that nobody is reading.
# Whichever command then reports has to allow for that.
import asyncio
import os
import signal
from asyncio.subprocess import DEVNULL, PIPE

from district import district, full_pipe, launch, listen, write_inputs

MARIA = ["Maria", "--household", "home 1"]


def start(record, *options, log=DEVNULL):
    words = [os.environ["PROGRAM"], "notice.txt", "roster.json", "--record", record, *options]
    return asyncio.create_subprocess_exec(*words, stdout=PIPE, stderr=log)


async def command(record, *options):
    program = await start(record, *options)
    await asyncio.wait_for(program.communicate(), 60)
    assert program.returncode == 0, options


async def prepare(record, households):
    households[0]["guardians"][0]["phones"].append("555-0100")  # A slip, which is logged first.
    write_inputs(households)
    await command(record, "--prepare")
    await command(record, "--confirm", *MARIA)
    with open(record, "a") as file:
        file.write("{\n")  # An unreadable line, which even --status warns of.


async def check_report(option):
    record = option.strip("-")
    await prepare(record, district()[1:2])
    reader, pipe = full_pipe()
    program = await start(record, option, log=pipe)
    os.close(pipe)
    try:
        await asyncio.sleep(1)
        await command(record, "--withdraw", *MARIA)
        with open(reader, "rb") as file:
            log = await asyncio.wait_for(asyncio.to_thread(file.read), 60)
        report, _ = await asyncio.wait_for(program.communicate(), 60)
    finally:
        if program.returncode is None:
            program.kill()

    assert program.returncode == 1 and b"Ana (home 1): Maria +" in report, (option, report)
    assert log.count(b"unreadable line") == 1, log.lstrip(b".")


# The log holds up a run's list for half a second.
async def check_stop():
    await prepare("stop", district()[1:3])
    program = await launch(await listen(), full_pipe()[1], extra=["--record", "stop", "--resume"])
    try:
        async with asyncio.timeout(60):
            while "started" not in open("stop").read():
                await asyncio.sleep(0.1)
        await asyncio.sleep(1)
        program.send_signal(signal.SIGINT)
        heading = asyncio.create_task(program.stdout.readline())
        await asyncio.sleep(0.1)
        await command("stop", "--withdraw", *MARIA)
        await asyncio.sleep(0.1)
        was_in_time = not heading.done()  # It may not be, on a busy machine.
        await asyncio.wait_for(heading, 60)
        report, _ = await asyncio.wait_for(program.communicate(), 60)
    finally:
        if program.returncode is None:
            program.kill()

    assert program.returncode == 1, program.returncode
    assert b"Ana (home 1)" in report or not was_in_time, report


for check in [lambda: check_report("--resume"), lambda: check_report("--status"), check_stop]:
    asyncio.run(check())
