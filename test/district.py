#!/usr/bin/env python3
# Runs the built program, $PROGRAM, on a whole district over real sockets, against a stand-in for each
# service. One stepsibling's parent never answers, so the run has to be stopped with Ctrl-C. It also
# tries the log on real pipes, which a simulated machine doesn't have.
import asyncio
import bisect
import contextlib
import json
import os
import signal
import time

HOUSEHOLDS = int(os.environ.get("HOUSEHOLDS", 2000))
RATES = {"text": int(os.environ.get("TEXT_RATE", 200)), "voice": 20}
SILENT = "+15559999999"


class Service:
    def __init__(self, name):
        self.name, self.arrivals, self.messages, self.events = name, [], [], []
        self.was_reused = False
        self.lateness = 0  # How many seconds a request takes to arrive.
        self.sent = []  # Every request, even one that hasn't arrived yet.

    async def serve(self, reader, writer):
        try:
            line, *headers = (await reader.readuntil(b"\r\n\r\n")).decode().strip().split("\r\n")
            self.sent.append(line)
            await asyncio.sleep(self.lateness)
            self.arrivals.append(time.monotonic())
            headers = dict(header.lower().split(": ", 1) for header in headers)
            assert headers["authorization"] == f"bearer {self.name}-token"
            body = await reader.readexactly(int(headers.get("content-length", 0)))
            reply = self.accept(json.loads(body)) if body else self.page(line.split()[1])
            text = json.dumps(reply).encode()
            writer.write(b"HTTP/1.1 200 OK\r\nContent-Length: %d\r\n\r\n%s" % (len(text), text))
            if await reader.read(1):
                self.was_reused = True
        except (asyncio.IncompleteReadError, ConnectionError):
            pass  # The program was stopped in the middle of this request.
        writer.close()

    def accept(self, message):
        self.messages.append(message)
        for kind in ["delivered"] if message["to"] == SILENT else ["delivered", "confirmed"]:
            self.events.append({"kind": kind, "message": message["id"], "from": message["to"]})
        return {}

    def page(self, path):
        after = int(path.split("after=")[1])
        end = min(after + 5000, len(self.events))
        return {"events": self.events[after:end], "cursor": str(end), "more": end < len(self.events)}

    def peak_rate(self):
        times = self.arrivals
        return max(bisect.bisect_right(times, first + 1) - at for at, first in enumerate(times))


def district():
    households = [
        {
            "id": f"home {n}",
            "guardians": [{"name": "Maria", "phones": [f"+1555{n:07}"]}],
            "children": [{"name": name, "guardians": ["Maria"]} for name in ["Ana", "Cleo"]],
        }
        for n in range(HOUSEHOLDS)
    ]
    households[0]["guardians"].append({"name": "Tom", "phones": [SILENT]})
    households[0]["children"].append({"name": "Ben", "guardians": ["Tom"]})
    return households


def write_inputs(households):
    with open("roster.json", "w") as roster, open("notice.txt", "w") as notice:
        json.dump({"households": households}, roster)
        notice.write("School closes at noon.\n")


async def wait_for_confirmations(program):
    confirmed = 0
    while confirmed < HOUSEHOLDS:
        line = await program.stderr.readline()
        assert line, "the program ended early"
        confirmed += b"Maria confirmed" in line


async def listen():
    services = [Service(name) for name in RATES]
    for service in services:
        server = await asyncio.start_server(service.serve, "127.0.0.1", 0, backlog=1024)
        service.url = f"http://127.0.0.1:{server.sockets[0].getsockname()[1]}"
    return services


async def launch(services, log, report=asyncio.subprocess.PIPE, extra=()):
    env, options = dict(os.environ), list(extra)
    for service in services:
        env[f"{service.name.upper()}_URL"] = service.url
        env[f"{service.name.upper()}_TOKEN"] = f"{service.name}-token"
        options += [f"--{service.name}-rate", str(RATES[service.name])]

    return await asyncio.create_subprocess_exec(
        env["PROGRAM"], "notice.txt", "roster.json", *options, env=env, stdout=report, stderr=log
    )


async def start(households, log):
    write_inputs(households)
    services = await listen()
    return await launch(services, log), services


async def check_whole_district():
    program, services = await start(district(), asyncio.subprocess.PIPE)
    try:
        await asyncio.wait_for(wait_for_confirmations(program), 100)
        program.send_signal(signal.SIGINT)
        report, _ = await asyncio.wait_for(program.communicate(), 10)
    finally:
        if program.returncode is None:
            program.kill()

    assert program.returncode == 1, program.returncode
    assert report.decode() == f"Stopped with 1 child still unconfirmed:\nBen (home 0): Tom {SILENT}\n"
    phones = [message["to"] for service in services for message in service.messages]
    assert len(phones) == len(set(phones)) == HOUSEHOLDS, "each household gets one message"
    for service in services:
        assert service.peak_rate() <= RATES[service.name], (service.name, service.peak_rate())
        assert not service.was_reused, "a request on a reused connection may be resent uncounted"


# Returns both ends of a pipe that nobody reads, as behind a pager.
def full_pipe():
    reader, pipe = os.pipe()
    os.set_blocking(pipe, False)
    with contextlib.suppress(BlockingIOError):
        while True:
            os.write(pipe, b"." * 4096)
    os.set_blocking(pipe, True)
    return reader, pipe


async def wait_for_messages(services):
    while sum(len(service.messages) for service in services) < HOUSEHOLDS:
        await asyncio.sleep(0.1)


async def check_unread_log():
    households = district()
    for household in households:
        household["guardians"][0]["phones"].append("555-0100")  # A slip, which is logged first.

    program, services = await start(households, full_pipe()[1])
    try:
        await asyncio.wait_for(wait_for_messages(services), 60)
        program.send_signal(signal.SIGINT)
        report, _ = await asyncio.wait_for(program.communicate(), 4)
    finally:
        if program.returncode is None:
            program.kill()

    assert program.returncode == 1, program.returncode
    assert f"\nBen (home 0): Tom {SILENT}\n" in report.decode()


# The last lines are logged just as the run ends.
async def check_whole_log():
    program, _ = await start(district()[1:301], asyncio.subprocess.PIPE)
    try:
        report, log = await asyncio.wait_for(program.communicate(), 60)
    finally:
        if program.returncode is None:
            program.kill()

    assert program.returncode == 0 and report == b"Every child is confirmed.\n", report
    assert log.count(b"Maria confirmed") == 300, log


if __name__ == "__main__":
    for check in [check_whole_district, check_unread_log, check_whole_log]:
        asyncio.run(check())
