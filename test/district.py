#!/usr/bin/env python3
# Runs the built program, $PROGRAM, on a whole district over real sockets, against a stand-in for each
# service. One stepsibling's parent never answers, so the run has to be stopped with Ctrl-C. It also
# tries the log on real pipes, which a simulated machine doesn't have.
import asyncio
import signal

from harness import (
    HOUSEHOLDS, SILENT, check_rates, district, finish, full_pipe, listen, sender, wait_until,
    write_inputs,
)


async def wait_for_confirmations(program):
    confirmed = 0
    while confirmed < HOUSEHOLDS:
        line = await program.stderr.readline()
        assert line, "the program ended early"
        confirmed += b"Maria confirmed" in line


async def check_whole_district():
    write_inputs(district())
    services = await listen()
    async with sender(services) as program:
        await asyncio.wait_for(wait_for_confirmations(program), 100)
        program.send_signal(signal.SIGINT)
        code, report, _ = await finish(program, 10)

    assert code == 1, code
    assert report == f"Stopped with 1 child still unconfirmed:\nBen (home 0): Tom {SILENT}\n"
    phones = [message["to"] for service in services for message in service.messages]
    assert len(phones) == len(set(phones)) == HOUSEHOLDS, "each household gets one message"
    check_rates(services)
    for service in services:
        assert not service.was_reused, "a request on a reused connection may be resent uncounted"


async def check_unread_log():
    households = district()
    for household in households:
        household["guardians"][0]["phones"].append("555-0100")  # A slip, which is logged first.

    write_inputs(households)
    services = await listen()
    async with sender(services, log=full_pipe()[1]) as program:
        await wait_until(lambda: sum(len(service.messages) for service in services) >= HOUSEHOLDS)
        program.send_signal(signal.SIGINT)
        code, report, _ = await finish(program, 4)

    assert code == 1, code
    assert f"\nBen (home 0): Tom {SILENT}\n" in report


# The last lines are logged just as the run ends.
async def check_whole_log():
    write_inputs(district()[1:301])
    async with sender(await listen()) as program:
        code, report, log = await finish(program)

    assert code == 0 and report == "Every child is confirmed.\n", report
    assert log.count("Maria confirmed") == 300, log


for check in [check_whole_district, check_unread_log, check_whole_log]:
    asyncio.run(check())
