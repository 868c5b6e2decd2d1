// Slips in the roster, and the children whom they leave unreachable.
import server/scenarios { CommandResult, Peers, run_command, start_command, wait }
import ../fakes { FakeServices }
import ../main { with_services }
import ../samples { maria, maria_at_work, priya, tom }
import ./helpers/rosters { Household, mistype, small_household, write_roster }
import ./helpers/runs { answer, refused, stop, tries }

with scenarios, Peers = FakeServices {}

const ready =
  "Notice: School closes at noon.\nReady for 4 children in 2 households. Nothing was sent.\n"

test "--check reports each slip, and exits with 1" {
  with_services(() => {
    mistype([(maria, "555-0102"), (`"+15555550104"`, `"+15555550104", "555-0199"`)])
    checked = run_command("notice roster --check")
    expect checked.exit_code == 1 and checked.stdout == ready
    expect checked.stderr.lines().map(line => line.cut_text(" won't be used").0) == [
      `closure-notice: roster: household 14 Elm St: Maria Lopez's number "555-0102"`,
      `closure-notice: roster: household 9 Oak Ave: Priya Shah's number "555-0199"`,
    ]

    mistype([(`"Maria Lopez", "Tom Reed"`, `"Maria Lopez", "Tom Read"`)])
    expect run_command("notice roster --check") == CommandResult {
      ..refused(
        "roster: household 14 Elm St: Cleo Reed's guardian Tom Read isn't among its guardians"
      ),
      exit_code: 1,
      stdout: ready,
    }
  })
}

test "--check counts the whole roster, and lists the unreachable children" {
  with_services(() => {
    ben = "Ben Reed (14 Elm St): no number to call\n"
    mistype([(tom, "555-0103")])
    expect run_command("notice roster --check").stdout
      == "{ready}Nobody can be contacted for 1 child:\n{ben}"

    mistype([(tom, "555-0103"), (`["Priya Shah"]`, `["Pria Shah"]`)])
    checked = run_command("notice roster --check")
    expect checked.stdout
      == "{ready}Nobody can be contacted for 2 children:\n{ben}Dev Shah (9 Oak Ave): no number to call\n"
    expect checked.exit_code == 1 and checked.stderr.lines().size == 4
    expect checked.stderr.contains("555-0103") and checked.stderr.contains("Pria Shah")
  })
}

test "a roster with slips is still refused if nobody can be contacted, or for another reason" {
  with_services(() => {
    (change, reason) = each(
      (("+1555555", "555-"), "nobody can be contacted for any child"),
      (("9 Oak Ave", "14 Elm St"), "listed twice"),
    )
    mistype([(tom, ""), change])
    result = run_command(each("notice roster", "notice roster --check"))
    expect result.exit_code == 2 and result.stdout == "" and Peers.request_times.is_empty()
    expect result.stderr.contains(reason) and result.stderr.contains(`Tom Reed's number ""`)
  })
}

test "a run with a slip that leaves nobody unreachable can confirm everyone" {
  with_services(() => {
    mistype([(maria, "555-0101")])
    for channel in ["text", "voice"] { answer(channel, [maria_at_work, tom, priya]) }
    result = run_command("notice roster")
    expect result.exit_code == 0 and result.stderr.lines()[0].contains("555-0101")
    expect tries() == ["text {maria_at_work}", "text {priya}", "voice {tom}"]
  })
}

test "a run ends by itself when only unreachable children remain, and lists them" {
  with_services(() => {
    mistype([(tom, "555-0103"), (`["Priya Shah"]`, `["Pria Shah"]`)])
    answer("text", [maria])
    process = start_command("notice roster")
    expect process.wait_for_exit(6s) == 1 and tries() == ["text {maria}"]
    expect process.stdout() == """
      Stopped with 2 children still unconfirmed:
      Ben Reed (14 Elm St): no number to call
      Dev Shah (9 Oak Ave): no number to call

      """
  })
}

test "a stop lists an unreachable child among the others, and no mistyped number" {
  with_services(() => {
    mistype([(tom, "555-0103"), (maria_at_work, "555-0102")])
    process = start_command("notice roster")
    wait(3s)
    _ = stop(process)
    expect process.stdout() == """
      Stopped with 4 children still unconfirmed:
      Ana Lopez (14 Elm St): Maria Lopez {maria}
      Ben Reed (14 Elm St): no number to call
      Cleo Reed (14 Elm St): Maria Lopez {maria}
      Dev Shah (9 Oak Ave): Priya Shah {priya}

      """
  })
}

// A household of one child and one guardian, and what's wrong with it.
type Home = sound | wrong_number | wrong_name | no_guardian
type Homes = List<Home> where it.size <= 8

test "whatever the slips, an unreachable child is listed and delays nobody" (others: Homes) {
  with_services(() => {
    var households = List<Household>(), reachable = List<Text>(), unreachable = List<Text>()
    for n, home in others + [Home.sound] {
      phone = if home is :wrong_number { "555-010{n}" } else { "+1555555010{n}" }
      authorized: List<Text> = match home {
        :sound | :wrong_number => ["g"]
        :wrong_name => ["G"]
        :no_guardian => []
      }

      households.push(small_household(phone, authorized))
      if home is :sound {
        reachable.push(phone)
      } else {
        unreachable.push("c ({phone}): no number to call")
      }
    }

    write_roster(households)
    for phone in reachable { answer("text", [phone]) }

    // The first second has room for just those who can be reached.
    process = start_command("notice roster --text-rate {reachable.size}")
    wait(1100ms)
    expect Peers.sent.map(sent => sent.to).sorted() == reachable
    expect process.wait_for_exit(10s) == if unreachable.is_empty() { 0 } else { 1 }
    expect process.stdout().lines()[1..].join("\n") == unreachable.join("\n")
    expect Peers.sent.size == reachable.size
  })
}
