#!/usr/bin/env python3
# Tries the built program, $PROGRAM, with a record on a real disk: its locks, a kill, many clerks at
# once, and a file that can't grow.
import asyncio
import os
import resource
from asyncio.subprocess import DEVNULL, PIPE

from district import HOUSEHOLDS, RATES, SILENT, district, launch, listen, write_inputs

CLERKS = 20


async def command(record, *options):
    words = [os.environ["PROGRAM"], "notice.txt", "roster.json", "--record", record, *options]
    program = await asyncio.create_subprocess_exec(*words, stdout=PIPE, stderr=PIPE)
    report, log = await asyncio.wait_for(program.communicate(), 60)
    return program.returncode, report.decode(), log.decode()


async def wait_until(test):
    async with asyncio.timeout(60 + HOUSEHOLDS / 100):
        while not await test():
            await asyncio.sleep(0.2)


async def end(program):
    if program.returncode is None:
        program.kill()
        await program.wait()


async def check_kill_and_resume():
    # The first households each have a child whose parent only confirms at the door.
    households = district()
    for household in households[1:CLERKS]:
        household["guardians"].append({"name": "Tom", "phones": [SILENT]})
        household["children"].append({"name": "Ben", "guardians": ["Tom"]})
    write_inputs(households)
    texts, calls = services = await listen()

    async def is_half_sent():
        return len(texts.messages) >= HOUSEHOLDS // 2

    async def is_left_to_the_clerks():
        return (await command("today", "--status"))[1].startswith(f"Unconfirmed: {CLERKS}\n")

    program = await launch(services, DEVNULL, extra=["--record", "today", "--retry-wait", "20s"])
    try:
        await wait_until(is_half_sent)
        code, _, log = await command("today", "--resume")
        assert code == 2 and "in use" in log, log
        await end(program)

        program = await launch(services, DEVNULL, extra=["--record", "today", "--resume"])
        await wait_until(is_left_to_the_clerks)
        entries = [["--confirm", "Tom", "--household", f"home {n}"] for n in range(CLERKS)]
        results = await asyncio.gather(*(command("today", *entry) for entry in entries))
        assert results == [(0, "Confirmed for Ben.\n", "")] * CLERKS, results
        report, _ = await asyncio.wait_for(program.communicate(), 15)
    finally:
        await end(program)

    assert program.returncode == 0 and report == b"Every child is confirmed.\n", report
    code, report, _ = await command("today", "--status")
    assert code == 0 and report.count("Tom, by office") == CLERKS
    phones = [each["to"] for each in texts.messages + calls.messages if each["to"] != SILENT]
    assert len(phones) == len(set(phones)) == HOUSEHOLDS, "nobody who answered is contacted again"
    for service in services:
        assert service.peak_rate() <= RATES[service.name], (service.name, service.peak_rate())


async def check_taking_back():
    write_inputs(district()[:3])
    texts, _ = services = await listen()
    maria = ["Maria", "--household", "home 1"]

    async def is_texted():
        return any(each["to"] == "+15550000001" for each in texts.messages)

    async def has_begun():
        return bool(texts.messages)

    assert (await command("mistaken", "--prepare"))[0] == 0
    assert (await command("mistaken", "--confirm", *maria))[0] == 0
    program = await launch(services, PIPE, extra=["--record", "mistaken", "--resume"])
    try:
        await wait_until(has_begun)
        assert not await is_texted()
        clerks = (command("mistaken", "--withdraw", *maria) for _ in range(CLERKS))
        results = sorted(result[:2] for result in await asyncio.gather(*clerks))
        took = (0, "Took back Maria's entry for Ana and Cleo.\n")
        assert results == [took] + [(2, "")] * (CLERKS - 1), results
        await wait_until(is_texted)
    finally:
        await end(program)

    assert (await program.stderr.read()).count(b"taken back") == 1
    assert "by office" not in (await command("mistaken", "--status"))[1]


async def check_file_that_cannot_grow():
    write_inputs(district()[1:301])
    program = await launch(await listen(), PIPE, extra=["--record", "cramped"])
    try:
        resource.prlimit(program.pid, resource.RLIMIT_FSIZE, (4096, 4096))
        report, log = await asyncio.wait_for(program.communicate(), 60)
    finally:
        await end(program)

    assert program.returncode == 0 and report == b"Every child is confirmed.\n", (report, log)
    assert b"Saving failed" in log.split(b"Maria confirmed")[0], log
    assert (await command("cramped", "--status"))[2] == "", "no part of a line is left"


for check in [check_kill_and_resume, check_taking_back, check_file_that_cannot_grow]:
    asyncio.run(check())
