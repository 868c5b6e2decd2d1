#!/usr/bin/env python3
# Takes an entry back while the built program, $PROGRAM, is held up by a log that nobody is reading.
import asyncio
import contextlib
import os
from asyncio.subprocess import DEVNULL, PIPE

from district import district, write_inputs

MARIA = ["Maria", "--household", "home 1"]


def start(record, *options, log=DEVNULL):
    words = [os.environ["PROGRAM"], "notice.txt", "roster.json", "--record", record, *options]
    return asyncio.create_subprocess_exec(*words, stdout=PIPE, stderr=log)


async def command(record, *options):
    program = await start(record, *options)
    await asyncio.wait_for(program.communicate(), 60)
    assert program.returncode == 0, options


# Returns both ends of a pipe that has no room.
def full_pipe():
    reader, pipe = os.pipe()
    os.set_blocking(pipe, False)
    with contextlib.suppress(BlockingIOError):
        while True:
            os.write(pipe, b"." * 4096)
    os.set_blocking(pipe, True)
    return reader, pipe


async def check_resume():
    [household] = district()[1:2]
    household["guardians"][0]["phones"].append("555-0100")  # A slip, which is logged first.
    write_inputs([household])
    await command("today", "--prepare")
    await command("today", "--confirm", *MARIA)
    reader, pipe = full_pipe()
    program = await start("today", "--resume", log=pipe)
    os.close(pipe)
    try:
        await asyncio.sleep(1)
        await command("today", "--withdraw", *MARIA)
        with open(reader, "rb") as log:
            await asyncio.wait_for(asyncio.to_thread(log.read), 60)
        report, _ = await asyncio.wait_for(program.communicate(), 60)
    finally:
        if program.returncode is None:
            program.kill()

    assert program.returncode == 1 and b"Ana (home 1)" in report, report


asyncio.run(check_resume())
