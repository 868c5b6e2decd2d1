// Starting and stopping a run, having its families answer, and seeing what the services got.
import server/scenarios { Checkpoint, CommandResult, HostProcess, Peers, wait }
import ../../fakes { FakeServices }

with scenarios, Peers = FakeServices {}

pub fn answer(channel: Str, phones: [Str]) {
  for phone in phones { Peers.answering.add((channel, phone)) }
}

// Says where each message went, in order.
pub fn tries() -> List<Text> { Peers.sent.map(sent => "{sent.channel} {sent.to}") }

pub fn tries_of(phone: Str) -> List<fakes.Sent> { Peers.sent.filter(sent => sent.to == phone) }

pub fn messages_by(channel: Str) -> List<fakes.Sent> {
  Peers.sent.filter(sent => sent.channel == channel)
}

pub fn refused(problem: Str) -> CommandResult {
  CommandResult { exit_code: 2, stderr: "closure-notice: {problem}\n" }
}

// Presses Ctrl-C, and returns the names in the report. The exit may be later than the report if a
// request is in doubt.
pub fn stop(process: HostProcess, is_in_doubt: Bool = false) -> List<Text> {
  process.signal(:int)
  wait(10ms)
  report = process.stdout()
  expect process.wait_for_exit(if is_in_doubt { 11990ms } else { 990ms }) == 1
  expect process.stdout() == report
  report.lines()[1..].map(line => line.cut_text(" (").0)
}

pub type Halt = ctrl_c | kill

pub fn halt(process: HostProcess, how: Halt) {
  process.signal(if how is :kill { :kill } else { :int })
  expect process.wait_for_exit(12s) == if how is :kill { 137 } else { 1 }
}

fn most_in_a_second(times: [MonotonicTime]) -> Int {
  times.map(first => times.count(time => first <= time <= first + 1s)).max() else 0
}

// The most requests that reached this service in a second, or that it acted on in a second.
pub fn peak_rate(service: Str, since: Checkpoint) -> Int {
  arrivals = since.outgoing_calls("").filter(call => call.peer == service)
  max(
    most_in_a_second(arrivals.map(call => MonotonicTime.distant_past() + 1ms * call.at)),
    most_in_a_second(Peers.request_times.get(service) else []),
  )
}

// The length of a drawn wait.
pub type Seconds = Int where 0 <= it <= 40
