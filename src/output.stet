// What a command prints. A live run logs through the logbook instead, since printing can block.
import io
import system
import ./report { Outstanding }

pub fn log_all(lines: [Text]) {
  for line in lines { Log.line(system.unquoted_line(line)) }
}

// Prints the report, and returns the exit code.
pub fn conclude(outstanding: [Outstanding]) -> u8 {
  claim if result == 3 {
    io.print_error(report.text(outstanding).trim_end()) called
  } else {
    io.printed() == report.text(outstanding).bytes and (result == 0) == outstanding.is_empty()
  }

  print_report(report.text(outstanding), if outstanding.is_empty() { 0 } else { 1 })
}

// Returns `exit_code`, unless standard output can't be written.
pub fn print_report(summary: Str, exit_code: u8) -> u8 {
  io.write_stdout(summary) catch e {
    // Ctrl-C also ends the reader of a pipe, such as tee, and the office still needs its list.
    io.print_error(summary.trim_end())
    return io.report(3, "closure-notice: can't write to standard output: {e}")
  }

  exit_code
}
