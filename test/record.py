#!/usr/bin/env python3
# Tries the built program, $PROGRAM, with a record on a real disk: its locks, a kill, many clerks at
# once, and a file that can't grow.
import asyncio
import resource
from asyncio.subprocess import DEVNULL

from harness import (
    HOUSEHOLDS, SILENT, check_rates, command, district, finish, listen, sender, wait_until,
    write_inputs,
)

CLERKS = 20
PATIENCE = 60 + HOUSEHOLDS / 100  # In seconds.


async def check_kill_and_resume():
    # The first households each have a child whose parent only confirms at the door.
    households = district()
    for household in households[1:CLERKS]:
        household["guardians"].append({"name": "Tom", "phones": [SILENT]})
        household["children"].append({"name": "Ben", "guardians": ["Tom"]})
    write_inputs(households)
    texts, calls = services = await listen()

    async def is_left_to_the_clerks():
        return (await command("today", "--status")).report.startswith(f"Unconfirmed: {CLERKS}\n")

    async with sender(services, "--record", "today", "--retry-wait", "20s", log=DEVNULL):
        await wait_until(lambda: len(texts.messages) >= HOUSEHOLDS // 2, PATIENCE)
        code, _, log = await command("today", "--resume")
        assert code == 2 and "in use" in log, log

    # That run was killed as its block ended.
    async with sender(services, "--record", "today", "--resume", log=DEVNULL) as program:
        await wait_until(is_left_to_the_clerks, PATIENCE)
        entries = [["--confirm", "Tom", "--household", f"home {n}"] for n in range(CLERKS)]
        results = await asyncio.gather(*(command("today", *entry) for entry in entries))
        assert results == [(0, "Confirmed for Ben.\n", "")] * CLERKS, results
        code, report, _ = await finish(program, 15)

    assert code == 0 and report == "Every child is confirmed.\n", report
    code, report, _ = await command("today", "--status")
    assert code == 0 and report.count("Tom, by office") == CLERKS
    phones = [each["to"] for each in texts.messages + calls.messages if each["to"] != SILENT]
    assert len(phones) == len(set(phones)) == HOUSEHOLDS, "nobody who answered is contacted again"
    check_rates(services)


async def check_taking_back():
    write_inputs(district()[:3])
    texts, _ = services = await listen()
    maria = ["Maria", "--household", "home 1"]

    def is_texted():
        return any(each["to"] == "+15550000001" for each in texts.messages)

    assert (await command("mistaken", "--prepare")).code == 0
    assert (await command("mistaken", "--confirm", *maria)).code == 0
    async with sender(services, "--record", "mistaken", "--resume") as program:
        await wait_until(lambda: texts.messages)
        assert not is_texted()
        clerks = (command("mistaken", "--withdraw", *maria) for _ in range(CLERKS))
        results = sorted(result[:2] for result in await asyncio.gather(*clerks))
        took = (0, "Took back Maria's entry for Ana and Cleo.\n")
        assert results == [took] + [(2, "")] * (CLERKS - 1), results
        await wait_until(is_texted)
        program.kill()
        log = (await finish(program)).log

    assert log.count("taken back") == 1
    assert "by office" not in (await command("mistaken", "--status")).report


async def check_file_that_cannot_grow():
    write_inputs(district()[1:301])
    async with sender(await listen(), "--record", "cramped") as program:
        resource.prlimit(program.pid, resource.RLIMIT_FSIZE, (4096, 4096))
        code, report, log = await finish(program)

    assert code == 0 and report == "Every child is confirmed.\n", (report, log)
    assert "Saving failed" in log.split("Maria confirmed")[0], log
    assert (await command("cramped", "--status")).log == "", "no part of a line is left"


for check in [check_kill_and_resume, check_taking_back, check_file_that_cannot_grow]:
    asyncio.run(check())
