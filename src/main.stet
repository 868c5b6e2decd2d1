// closure-notice NOTICE ROSTER [--record FILE]
//
// Sends a school closure notice to every household by text and voice, until an authorized guardian
// has confirmed for every child. TEXT_URL and VOICE_URL say where the two services are, and
// TEXT_TOKEN and VOICE_TOKEN are their tokens.
must only panic explicitly

import cli
import system
import ./campaign { Campaign }
import ./command_line { Command, Options }
import ./commands
import ./logbook
import ./office
import ./record
import ./resume
import ./sending { resume_notice, send_notice }
import ./setup { CannotStart, Setup }
import ./worker

// Only a lane makes requests, so none escapes the rate limits. The logbook's one
// connection is standard error.
claim never uses network except [worker.rest_and_work, logbook.write]
claim never uses worker.rest_and_work except [worker.run_lane]

// Only a poll passes on events, and nothing but those and the record can confirm a child.
claim never uses Campaign.hear except [worker.poll]
claim never uses Campaign.accept except [Campaign.hear, office.watch, resume.restore_confirmations]

// Only the record can take a confirmation back.
claim never uses Campaign.withdraw except [office.watch]

fn perform(command: Command, options: Options) -> u8 {
  // A run is given the whole roster.
  claim before send_notice(given, _) {
    last Setup.read returned found and given.households == found.households
  }

  claim before resume_notice(given, _) {
    last Setup.read returned found and given.households == found.households
  }

  // A command that sends exits with its run's code.
  claim if succeeds and command is :send(_) { last send_notice returned code and result == code }
  claim if succeeds and command is :resume(_) {
    last resume_notice returned code and result == code
  }

  setup = Setup.read(options)
  match command {
    :check => commands.check(setup)
    :send(path) => send_notice(setup, path)
    :resume(path) => resume_notice(setup, path)
    :prepare(path) => commands.prepare(setup, path)
    :status(path) => commands.show_status(setup, path)
    :confirm(path, guardian, id) => commands.confirm(setup, path, guardian, id)
    :withdraw(path, guardian, id) => commands.withdraw(setup, path, guardian, id)
  }
}

fn main() -> u8 {
  (command, options) = command_line.read() catch e { return cli.report(e) }
  perform(command, options) catch failure {
    problems: List<Text> = match failure {
      CannotStart(refusal) => refusal.problems
      record.Problem(problem) => [problem.reason]
      office.Refused(refusal) => [refusal.reason]
    }

    for problem in problems { Log.line("closure-notice: {system.unquoted_line(problem)}") }
    2
  }
}
