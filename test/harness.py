# What the scripts share: stand-ins for the two services, a district's roster, and ways to run the
# built program, $PROGRAM. It has no #! line, so it isn't run as a test.
import asyncio
import bisect
import collections
import contextlib
import inspect
import json
import os
import time
from asyncio.subprocess import PIPE

HOUSEHOLDS = int(os.environ.get("HOUSEHOLDS", 2000))
RATES = {"text": int(os.environ.get("TEXT_RATE", 200)), "voice": 20}
SILENT = "+15559999999"

Result = collections.namedtuple("Result", "code report log")


class Service:
    def __init__(self, name):
        self.name, self.arrivals, self.messages, self.events = name, [], [], []
        self.was_reused = False
        self.lateness = 0  # How many seconds a request takes to arrive.
        self.sent = []  # Every request, even one that hasn't arrived yet.

    async def serve(self, reader, writer):
        try:
            line, *headers = (await reader.readuntil(b"\r\n\r\n")).decode().strip().split("\r\n")
            self.sent.append(line)
            await asyncio.sleep(self.lateness)
            self.arrivals.append(time.monotonic())
            headers = dict(header.lower().split(": ", 1) for header in headers)
            assert headers["authorization"] == f"bearer {self.name}-token"
            body = await reader.readexactly(int(headers.get("content-length", 0)))
            reply = self.accept(json.loads(body)) if body else self.page(line.split()[1])
            text = json.dumps(reply).encode()
            writer.write(b"HTTP/1.1 200 OK\r\nContent-Length: %d\r\n\r\n%s" % (len(text), text))
            if await reader.read(1):
                self.was_reused = True
        except (asyncio.IncompleteReadError, ConnectionError):
            pass  # The program was stopped in the middle of this request.
        writer.close()

    def accept(self, message):
        self.messages.append(message)
        for kind in ["delivered"] if message["to"] == SILENT else ["delivered", "confirmed"]:
            self.events.append({"kind": kind, "message": message["id"], "from": message["to"]})
        return {}

    def page(self, path):
        after = int(path.split("after=")[1])
        end = min(after + 5000, len(self.events))
        return {"events": self.events[after:end], "cursor": str(end), "more": end < len(self.events)}

    def peak_rate(self):
        times = self.arrivals
        return max(bisect.bisect_right(times, first + 1) - at for at, first in enumerate(times))


async def listen():
    services = [Service(name) for name in RATES]
    for service in services:
        server = await asyncio.start_server(service.serve, "127.0.0.1", 0, backlog=1024)
        service.url = f"http://127.0.0.1:{server.sockets[0].getsockname()[1]}"
    return services


def check_rates(services):
    for service in services:
        assert service.peak_rate() <= RATES[service.name], (service.name, service.peak_rate())


def district():
    households = [
        {
            "id": f"home {n}",
            "guardians": [{"name": "Maria", "phones": [f"+1555{n:07}"]}],
            "children": [{"name": name, "guardians": ["Maria"]} for name in ["Ana", "Cleo"]],
        }
        for n in range(HOUSEHOLDS)
    ]
    households[0]["guardians"].append({"name": "Tom", "phones": [SILENT]})
    households[0]["children"].append({"name": "Ben", "guardians": ["Tom"]})
    return households


def write_inputs(households):
    with open("roster.json", "w") as roster, open("notice.txt", "w") as notice:
        json.dump({"households": households}, roster)
        notice.write("School closes at noon.\n")


# Returns both ends of a pipe that nobody reads, as behind a pager.
def full_pipe():
    reader, pipe = os.pipe()
    os.set_blocking(pipe, False)
    with contextlib.suppress(BlockingIOError):
        while True:
            os.write(pipe, b"." * 4096)
    os.set_blocking(pipe, True)
    return reader, pipe


# Starts the program, and kills it at the end of the block if it's still running.
@contextlib.asynccontextmanager
async def running(*options, log=PIPE, report=PIPE, env=None):
    words = [os.environ["PROGRAM"], "notice.txt", "roster.json", *options]
    program = await asyncio.create_subprocess_exec(*words, env=env, stdout=report, stderr=log)
    try:
        yield program
    finally:
        if program.returncode is None:
            program.kill()
            await program.communicate()


# Like `running`, with the settings and the rates for these services.
def sender(services, *options, **streams):
    env, rates = dict(os.environ), []
    for service in services:
        env[f"{service.name.upper()}_URL"] = service.url
        env[f"{service.name.upper()}_TOKEN"] = f"{service.name}-token"
        rates += [f"--{service.name}-rate", str(RATES[service.name])]
    return running(*options, *rates, env=env, **streams)


# Waits for the exit, and returns its code, with what's left of the report and the log.
async def finish(program, seconds=60):
    streams = await asyncio.wait_for(program.communicate(), seconds)
    return Result(program.returncode, *((stream or b"").decode() for stream in streams))


# Runs a command on this record, with no service settings.
async def command(record, *options):
    async with running("--record", record, *options) as program:
        return await finish(program)


# `test` may be a plain function or an async one.
async def wait_until(test, seconds=60):
    async with asyncio.timeout(seconds):
        while not (await test() if inspect.iscoroutinefunction(test) else test()):
            await asyncio.sleep(0.2)
