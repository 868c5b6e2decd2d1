// The list at the end of a run, and the wait before its exit.
import server/scenarios { Peers, checkpoint, set_peer, start_command, wait }
import ../fakes { FakeServices }
import ../main { with_services }
import ../samples { maria, maria_at_work, priya, tom }
import ./helpers/rosters { enroll }
import ./helpers/runs { answer, stop }

with scenarios, Peers = FakeServices {}

test "a stop lists the unconfirmed children at once, even while requests hang" {
  with_services(() => {
    answer("text", [maria])
    process = start_command("notice roster")
    wait(10s)
    set_peer("text", :stall)
    set_peer("voice", :stall)
    wait(8s)
    since = checkpoint()
    process.signal(each(:int, :term, :hup))
    wait(10ms)
    expect process.stdout() == """
      Stopped with 2 children still unconfirmed:
      Ben Reed (14 Elm St): Tom Reed +15555550103
      Dev Shah (9 Oak Ave): Priya Shah +15555550104

      """
    expect process.wait_for_exit(10s) is none
    expect process.stderr().ends_with(
      "Waiting 10 s to exit, since a request may still reach a service, and a restart before then "
        + "could exceed its rate limit.\n"
    )
    expect process.wait_for_exit(1990ms) == 1
    expect since.outgoing_calls("").is_empty() and not process.stderr().contains("failed")
  })
}

test "a stop lets the requests under way be answered, and then exits without a wait" {
  with_services(() => {
    _ = enroll(30)
    set_peer("text", :slow(900ms))
    since = checkpoint()
    process = start_command("notice roster")
    wait(1100ms)
    expect stop(process).size == 30
    expect since.outgoing_calls("").size == 10 and not process.stderr().contains("Waiting")
  })
}

test "a run that ends by itself reports at once and then waits, which takes two Ctrl-Cs to end" {
  with_services(() => {
    answer("text", enroll(1))

    // Its first poll hangs, as the text service's brings the confirmation.
    set_peer("voice", :stall)
    process = start_command("notice roster")
    wait(5500ms)
    expect process.stdout() == "Every child is confirmed.\n"

    process.signal(:int)
    expect process.wait_for_exit(5s) is none and process.stderr().contains("Waiting 10 s")
    if each(false, true) {
      process.signal(:int)
      expect process.wait_for_exit(10ms) is not none
    } else {
      expect process.wait_for_exit(5s) is none and process.wait_for_exit(1s) == 0
    }
  })
}

test "the exit waits only for what's left of a request's 10 s" {
  with_services(() => {
    set_peer("text", :status(500))
    process = start_command("notice roster")
    wait(2s)
    set_peer("text", :ok)
    wait(6s)
    process.signal(:int)
    expect process.wait_for_exit(3s) is none and process.wait_for_exit(100ms) == 1
  })
}

test "the report gives every number that could confirm for each child" {
  with_services(() => {
    answer("text", [priya])
    process = start_command("notice roster")
    wait(10s)
    _ = stop(process)
    expect process.stdout() == """
      Stopped with 3 children still unconfirmed:
      Ana Lopez (14 Elm St): Maria Lopez {maria}, Maria Lopez {maria_at_work}
      Ben Reed (14 Elm St): Tom Reed {tom}
      Cleo Reed (14 Elm St): Maria Lopez {maria}, Tom Reed {tom}, Maria Lopez {maria_at_work}

      """
  })
}

test "if standard output has gone, the list goes to standard error" {
  with_services(() => {
    process = start_command("notice roster")
    wait(3s)
    process.close_output()
    process.signal(:int)
    expect process.wait_for_exit(1s) == 3
    expect process.stderr().contains("Dev Shah (9 Oak Ave)")
  })
}
