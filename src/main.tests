// These tests run the real main against fake services, on a simulated network and clock.
import tasks
import time
import server/scenarios {
  CommandResult, Peers, peer_address, read_file, run_command, set_disk_fault, set_peer,
  set_peer_deadline, start_command, wait,
}
import ./fakes { FakeServices }
import ./samples { elm, maria, oak, priya, tom }
import ./end_to_end/helpers/records {
  asking, enter, entering, expect_refusal, lost, make_record, recorded, resuming, saved,
  status_lines, take_back, withdrawing,
}
import ./end_to_end/helpers/rosters {
  Child, Guardian, Household, enroll, mistype, restore_sample, write_roster,
}
import ./end_to_end/helpers/runs { Halt, answer, halt, stop, tries, tries_of }

with scenarios, Peers = FakeServices {}

// Runs the story on a machine that has the settings for both fake services.
pub fn with_services(story: fn()) {
  settings: [Str] = [
    "TEXT_URL={peer_address("text")}",
    "TEXT_TOKEN=text-token",
    "VOICE_URL={peer_address("voice")}",
    "VOICE_TOKEN=voice-token",
  ]
  for service in ["text", "voice"] { set_peer_deadline(service, 10s) }
  scenarios.run(main, autostart: false, settings: settings, files: sample_files(), story)
}

// Runs it on one that has no such settings, which only the commands that send should need.
pub fn without_services(story: fn()) {
  scenarios.run(main, autostart: false, files: sample_files(), story)
}

fn sample_files() -> List<(Str, [u8])> {
  [("notice", "School closes at noon.\n"), ("roster", samples.roster_json)]
}

// ## Confirming at the office

test "the office can enter a guardian's confirmation, and repeat it" {
  without_services(() => {
    make_record()
    for _ in 0..2 {
      expect run_command(entering("Maria Lopez", elm))
        == CommandResult { stdout: "Confirmed for Ana Lopez and Cleo Reed.\n" }
    }
  })
}

test "an entry that would confirm nobody is refused, by name" {
  without_services(() => {
    make_record()
    mistype([(`["Priya Shah"]`, `["Pria Shah"]`)])
    expect_refusal(entering("Tom Reed", "1 Ash Rd"), "no household 1 Ash Rd")
    expect_refusal(entering("Tom Reed", oak), "no guardian Tom Reed")
    expect_refusal(entering("Pria Shah", oak), "no guardian Pria Shah")
    expect_refusal(entering("Priya Shah", oak), "Priya Shah is authorized for no child")
  })
}

test "an entry that can't be saved is refused" {
  without_services(() => {
    make_record()
    set_disk_fault(each(:full, :error))
    expect_refusal(entering("Tom Reed", elm), "can't be saved")
  })
}

// ## Status

test "two clerks at once lose nothing, and a status sees all of an entry or none" {
  without_services(() => {
    make_record()
    other = each(entering("Tom Reed", elm), asking)
    scenarios.check_concurrent(entering("Maria Lopez", elm), other, reads: [asking], busy: ["busy"])
  })
}

test "an entry is saved whole or not at all, whatever fails" {
  without_services(() => {
    make_record()
    enter("Priya Shah", oak)
    scenarios.check_all_or_nothing(entering("Tom Reed", elm), reads: [asking])
  })
}

// ## Entries during a run

test "a live run heeds several clerks at once within 2 s, even while its requests hang" {
  with_services(() => {
    mistype([(priya, "555-0104")])
    if each(false, true) { set_peer("text", :stall) }
    process = start_command(recorded)
    wait(2s)
    clerks = [("Maria Lopez", elm), ("Tom Reed", elm), ("Priya Shah", oak)]
    tasks.each_index(clerks.size, at => enter(clerks[at].0, clerks[at].1))
    wait(2s)
    expect process.stdout() == "Every child is confirmed.\n" and process.wait_for_exit(12s) == 0
    expect process.stderr().count("confirmed at the office") == 3
    expect saved().confirmations.size == 3 and saved().unreadable_lines == 0
  })
}

test "a busy run on a slow disk still lets a clerk in, and heeds the entry" {
  with_services(() => {
    phones = enroll(300)
    set_peer("text", :slow(130ms))
    process = start_command("{recorded} --text-rate 20")
    wait(500ms)
    set_disk_fault(:slow(300ms))
    wait(4s)
    expect start_command(entering("g", phones[0])).wait_for_exit(3s) == 0
    wait(2s)
    expect process.stderr().contains("confirmed at the office")
    process.signal(:kill)
  })
}

test "a household that has confirmed at the office is left alone" {
  with_services(() => {
    process = start_command("{recorded} --retry-wait 10s")
    wait(9s)
    enter("Priya Shah", oak)
    wait(30s)
    expect stop(process) == ["Ana Lopez", "Ben Reed", "Cleo Reed"]
    expect Peers.sent.count(sent => sent.to == priya) == 1
  })
}

// ## An earlier day's record

table Lapse | length: Duration {
  hours     | 9h - 1m
  minutes   | 3m
  days      | 48h
  set_back  | 0s - 7h
}

type Errand = pass(Lapse) | resume | enter | take_back
type Errands = List<Errand> where it.size <= 8

test "a record can be resumed for just 18 hours from its first message or entry, and used after" (
  errands: Errands,
) {
  with_services(() => {
    phone = enroll(1)[0]
    make_record()

    // The date is how far the clock has been moved. What the commands take adds under a minute.
    var date = 0s, first: Duration? = none, is_entered = false
    for errand in errands + [Errand.resume] {
      match errand {
        :pass(lapse) => {
          scenarios.move_clock(lapse.length)
          date += lapse.length
        }
        :resume => if first is some(began) and date - began > 18h {
          before = read_file("today")
          process = start_command(resuming)
          expect process.wait_for_exit(1s) == 2 and process.stderr().contains("name a new file")
          expect process.stdout() == "" and read_file("today") == before
          expect run_command(asking).exit_code == if is_entered { 0 } else { 1 }
        } else if is_entered {
          expect run_command(resuming).exit_code == 0
        } else {
          process = start_command(resuming)
          wait(2s)
          expect stop(process) == ["c"]
          first = first else date
        }
        :enter => {
          enter("g", phone)
          (first, is_entered) = (first else date, true)
        }
        :take_back => if replace(edit is_entered, false) { take_back("g", phone) }
      }
    }
  })
}

// ## Taking back an entry

test "an entry can be taken back once, and then entered again" {
  without_services(() => {
    mistype([(`, "+15555550102"`, ""), (priya, "555-0104")])
    make_record()
    enter("Maria Lopez", elm)
    enter("Priya Shah", oak)
    expect run_command(withdrawing("Maria Lopez", elm))
      == CommandResult { stdout: "Took back Maria Lopez's entry for Ana Lopez and Cleo Reed.\n" }
    expect run_command(asking) == CommandResult {
      exit_code: 1,
      stdout: """
        Unconfirmed: 3
        Ana Lopez (14 Elm St): Maria Lopez +15555550101 (0 sent)
        Ben Reed (14 Elm St): Tom Reed +15555550103 (0 sent)
        Cleo Reed (14 Elm St): Maria Lopez +15555550101, Tom Reed +15555550103 (0 sent)
        Confirmed: 1
        Dev Shah (9 Oak Ave): Priya Shah, by office

        """,
    }

    expect_refusal(
      withdrawing("Maria Lopez", elm),
      "Maria Lopez has no entry to take back in household {elm}",
    )
    enter("Maria Lopez", elm)
    expect run_command(asking) == CommandResult {
      exit_code: 1,
      stdout: """
        Unconfirmed: 1
        Ben Reed (14 Elm St): Tom Reed +15555550103 (0 sent)
        Confirmed: 3
        Ana Lopez (14 Elm St): Maria Lopez, by office
        Cleo Reed (14 Elm St): Maria Lopez, by office
        Dev Shah (9 Oak Ave): Priya Shah, by office

        """,
    }
  })
}

test "every repeat of an entry is taken back, whatever the roster says now or later" {
  without_services(() => {
    make_record()
    enter("Tom Reed", elm)
    mistype([(`["Maria Lopez"]`, `["Tom Reed"]`)])
    for _ in 0..2 { enter("Tom Reed", elm) }
    mistype([each((elm, "14 Elm Rd"), ("Tom Reed", "Thomas Reed"))])
    expect run_command(withdrawing("Tom Reed", elm)) == CommandResult {
      stdout: "Took back Tom Reed's entry for Ben Reed, Cleo Reed and Ana Lopez.\n",
    }

    restore_sample()
    expect status_lines()[0] == "Unconfirmed: 4"
    enter("Tom Reed", elm)
    expect run_command(withdrawing("Tom Reed", elm)).stdout
      == "Took back Tom Reed's entry for Ben Reed and Cleo Reed.\n"
  })
}

test "only that guardian's entry in that household is taken back, and never a reply" {
  with_services(() => {
    mistype([("Priya Shah", "Maria Lopez")])
    answer("text", [maria])
    process = start_command(recorded)
    wait(7s)
    halt(process, :ctrl_c)
    expect_refusal(withdrawing("Maria Lopez", elm), "no entry")

    for (guardian, id) in [("Maria Lopez", elm), ("Tom Reed", elm), ("Maria Lopez", oak)] {
      enter(guardian, id)
    }

    take_back("Maria Lopez", elm)
    expect status_lines()[2..] == [
      "Ana Lopez (14 Elm St): Maria Lopez, by text",
      "Ben Reed (14 Elm St): Tom Reed, by office",
      "Cleo Reed (14 Elm St): Maria Lopez, by text",
      "Dev Shah (9 Oak Ave): Maria Lopez, by office",
    ]
  })
}

test "the record still shows the entry, and when it was taken back" {
  without_services(() => {
    make_record()
    enter("Priya Shah", oak)
    before = read_file("today") else ""
    wait(1m)
    asked = Clock.now()
    take_back("Priya Shah", oak)
    added = (read_file("today") else "").strip_prefix(before) else panic("it's only added to")
    (at, rest) = added.trim_prefix(`{"kind":"withdrawn","at":"`).cut('"')
    expect time.parse(at) is some(moment) and asked <= moment <= Clock.now()
    expect rest == `,"household":"9 Oak Ave","guardian":"Priya Shah"}` + "\n"
  })
}

test "a withdrawal is refused if there's no such entry, or for its files, or if it can't be saved" {
  without_services(() => {
    make_record()
    enter("Tom Reed", elm)
    for (guardian, id) in [
      ("Maria Lopez", elm),
      ("Tom Reed", oak),
      ("Nobody", "1 Ash Rd"),
      ("", ""),
    ] {
      expect_refusal(
        withdrawing(guardian, id),
        "{guardian} has no entry to take back in household {id}",
      )
    }

    command = withdrawing("Tom Reed", elm)
    expect_refusal(command.replace("notice", "roster"), "looks like JSON")
    expect_refusal(command.replace("roster", "notice"), "roster: ")
    set_disk_fault(each(:full, :error))
    expect_refusal(command, "can't be saved")
  })
}

test "a withdrawal and another clerk's command act as if one came first" {
  without_services(() => {
    make_record()
    enter("Tom Reed", elm)
    mistype([(`["Maria Lopez"]`, `["Tom Reed"]`)])  // So a second entry has another child.
    command = withdrawing("Tom Reed", elm)
    other = each(command, entering("Tom Reed", elm), asking)
    scenarios.check_concurrent(command, other, reads: [asking], busy: ["busy"])
  })
}

test "a withdrawal is saved whole or not at all, and outlives a power cut once it's reported" {
  without_services(() => {
    make_record()
    enter("Priya Shah", oak)
    enter("Tom Reed", elm)
    scenarios.check_all_or_nothing(withdrawing("Tom Reed", elm), reads: [asking])
  })
}

// ## Taking back an entry during a run

test "a live run heeds a withdrawal within 2 s, logs it, and tries the family again" {
  with_services(() => {
    is_entered_first = each(false, true)
    make_record()
    if is_entered_first { enter("Priya Shah", oak) }
    process = start_command("{resuming} --retry-wait 10s")
    wait(2s)
    if not is_entered_first { enter("Priya Shah", oak) }
    wait(15s)
    before = tries_of(priya).size
    take_back("Priya Shah", oak)
    wait(2s)
    expect process.stderr()
      .ends_with("9 Oak Ave: Priya Shah's entry was taken back, which leaves 1 child there\n")
    expect tries_of(priya)[before..].map(sent => sent.channel)
      == [if is_entered_first { "text" } else { "voice" }]
    expect stop(process).has("Dev Shah")
  })
}

test "a family whose entry is taken back still has its time to answer, in this run or the next" {
  with_services(() => {
    var process = start_command("{recorded} --retry-wait 60s")
    wait(2s)
    enter("Priya Shah", oak)
    wait(2s)
    how: Halt? = each(none, :ctrl_c, :kill)
    take_back("Priya Shah", oak)
    if how is some(ending) {
      halt(process, ending)
      process = start_command(resuming)
    }

    wait(60s)
    expect stop(process).has("Dev Shah")
    [first, second] = tries_of(priya) else panic("she's tried twice")
    expect 60s <= second.at - first.at < 61100ms
  })
}

test "a family whose entry is taken back goes to the front of a long line, once" {
  with_services(() => {
    phone = enroll(300)[0]
    options = "--text-rate 1 --voice-rate 1 --retry-wait 1s"
    var process = start_command("{recorded} {options}")
    wait(1500ms)
    enter("g", phone)
    wait(40s)
    is_live = each(true, false)
    if not is_live { halt(process, :ctrl_c) }
    expect tries_of(phone).size == 1

    take_back("g", phone)
    if not is_live {
      Peers.page_size = 100
      process = start_command("{resuming} {options}")
    }

    wait(2500ms)  // A poll may be the first request.
    expect tries_of(phone).size == 2

    halt(process, :ctrl_c)
    process = start_command("{resuming} {options}")
    wait(8s)
    expect tries_of(phone).size == 2
    _ = stop(process)
  })
}

test "a family that replied after a mistaken entry is left alone when it's taken back" {
  with_services(() => {
    process = start_command("{recorded} --retry-wait 10s")
    wait(2s)
    enter("Priya Shah", oak)
    wait(1s)
    Peers.report(tries_of(priya)[0], "confirmed", priya)
    wait(5s)
    take_back("Priya Shah", oak)
    wait(30s)
    expect process.stderr().contains("taken back, which leaves 0 children there")
    expect not stop(process).has("Dev Shah") and tries_of(priya).size == 1
  })
}

test "a run that a mistaken entry ended is resumed for that family alone" {
  with_services(() => {
    first = start_command("{recorded} --retry-wait 10s")
    wait(2s)
    for guardian in ["Maria Lopez", "Tom Reed"] { enter(guardian, elm) }
    enter("Priya Shah", oak)
    expect first.wait_for_exit(2s) == 0
    wait(1m)
    take_back("Priya Shah", oak)
    answer("voice", [priya])
    second = start_command(resuming)
    wait(2200ms)
    expect tries()[2..] == ["voice {priya}"] and second.wait_for_exit(10s) == 0
  })
}

test "a live run follows entries and withdrawals that come close together, in their order" {
  with_services(() => {
    process = start_command(recorded)
    wait(2s)
    if each(false, true) {
      enter("Priya Shah", oak)
      wait(2s)
    }

    enter("Priya Shah", oak)
    take_back("Priya Shah", oak)
    is_entered_again = each(false, true)
    if is_entered_again { enter("Priya Shah", oak) }
    wait(2s)
    expect stop(process).has("Dev Shah") != is_entered_again
    expect process.stderr().count("taken back") == 1
  })
}

test "a withdrawal is logged with what it left, counting an entry that was saved just before it" {
  with_services(() => {
    mistype([(`["Maria Lopez"]`, `["Maria Lopez", "Tom Reed"]`)])
    process = start_command(recorded)
    wait(2s)
    enter("Maria Lopez", elm)
    wait(2s)
    enter("Tom Reed", elm)
    take_back("Maria Lopez", elm)
    wait(2s)
    expect process.stderr().lines()[1..] == [
      "14 Elm St: Maria Lopez confirmed at the office, which leaves 1 child there",
      "14 Elm St: Tom Reed confirmed at the office, which leaves 0 children there",
      "14 Elm St: Maria Lopez's entry was taken back, which leaves 0 children there",
    ]
    expect stop(process) == ["Dev Shah"]
  })
}

// The guardian's entry is made, or taken back if it stands.
data Visit { is_tom: Bool, follows_at_once: Bool }
type Visits = List<Visit> where it.size <= 8

test "however close together the office's changes are, the log gives them in the order saved" (
  visits: Visits,
) {
  with_services(() => {
    process = start_command(recorded)
    wait(2s)
    var entered = List<Text>(), expected = List<Text>()
    for visit in visits {
      if not visit.follows_at_once { wait(1s) }
      guardian = if visit.is_tom { "Tom Reed" } else { "Maria Lopez" }
      deed = if entered.has(guardian) {
        take_back(guardian, elm)
        entered.retain(each => each != guardian)
        "'s entry was taken back"
      } else {
        enter(guardian, elm)
        entered.push(guardian)
        " confirmed at the office"
      }

      left = ["3 children", "1 child", "0 children"][entered.size]
      expected.push("{elm}: {guardian}{deed}, which leaves {left} there")
    }

    _ = stop(process)
    expect process.stderr().lines()[1..].join("\n") == expected.join("\n")
  })
}

test "an entry that has been taken back by the time it's read doesn't end the run" {
  with_services(() => {
    phone = enroll(1)[0]
    process = start_command(recorded)
    wait(2200ms)
    enter("g", phone)
    take_back("g", phone)
    expect process.wait_for_exit(5s) is none and stop(process) == ["c"]
  })
}

test "a stop that comes straight after a withdrawal lists its children" {
  with_services(() => {
    process = start_command(recorded)
    wait(2s)
    enter("Priya Shah", oak)
    wait(1s + 100ms * each(0..5))
    take_back("Priya Shah", oak)
    expect stop(process).has("Dev Shah")
  })
}

test "the last reply doesn't end a run whose clerk has just been told of a withdrawal" {
  with_services(() => {
    make_record()
    enter("Priya Shah", oak)
    enter("Tom Reed", elm)
    answer("text", [maria])
    process = start_command(resuming)
    wait(each(5s, 5100ms, 5200ms))  // The first poll, at 5.25 s, brings Maria's reply.
    take_back("Priya Shah", oak)
    expect not process.stderr().contains("Maria Lopez confirmed")
    wait(3s)
    expect tries() == ["text {maria}", "text {priya}"] and stop(process) == ["Dev Shah"]
  })
}

test "a record that hangs holds up the list for a second, and the log says that it may be stale" {
  with_services(() => {
    process = start_command(recorded)
    wait(2s)
    set_disk_fault(:stalled("today"))
    process.signal(:int)
    wait(1010ms)
    expect process.stdout().starts_with("Stopped with 4") and process.stderr().contains("--status")
    expect process.wait_for_exit(3s) == 1
    set_disk_fault(:ok)
  })
}

test "a live run logs a withdrawal for a household that its roster lacks" {
  with_services(() => {
    process = start_command(recorded)
    wait(2s)
    mistype([(oak, "1 Ash Rd")])
    enter("Priya Shah", "1 Ash Rd")
    take_back("Priya Shah", "1 Ash Rd")
    wait(2s)
    expect process.stderr().contains("1 Ash Rd: Priya Shah's entry was taken back, but this run's")
    expect stop(process).size == 4
  })
}

// ## Children whom the roster has lost

type Export = whole | new_address | new_name | swapped_children

fn Export.write(self) {
  match self {
    :whole => restore_sample()
    :new_address => mistype([(elm, "14 Elm Rd")])
    :new_name => mistype([("Cleo Reed", "Cleo Lopez")])
    :swapped_children => mistype([("Ana Lopez", "#"), ("Dev Shah", "Ana Lopez"), ("#", "Dev Shah")])
  }
}

type Chore = export(Export) | run(is_answered: Bool) | enter(is_tom: Bool) | take_back(is_tom: Bool)
type Chores = List<Chore> where it.size <= 8

// The warning for each child whom these words name in this household.
fn warnings_for(words: Str, household: Str) -> List<Text> {
  ["Ana Lopez", "Ben Reed", "Cleo Reed", "Cleo Lopez", "Dev Shah"]
    .filter(child => words.contains(child))
    .map(child => lost(child, household))
}

test "whatever the roster loses, each child who was asked for or entered is confirmed, listed or warned of" (
  chores: Chores,
  last: Export,
) {
  with_services(() => {
    make_record()
    var home: Text = elm, named = Set<Text>(), replied = Set<Text>()
    var entered = Map<(Text, Text), List<Text>>()
    for chore in chores {
      match chore {
        :export(export) => {
          export.write()
          home = if export is :new_address { "14 Elm Rd" } else { elm }
        }
        :run(is_answered) => {
          if is_answered {
            for channel in ["text", "voice"] { answer(channel, [maria, priya]) }
          }

          count = Peers.sent.size
          process = start_command("{resuming} --retry-wait 10s")

          // Replies stop in time for a poll to read them all, since only a saved one counts.
          wait(4s)
          answered =
            Peers.sent[count..].filter(sent => Peers.answering.has((sent.channel, sent.to)))
          Peers.answering.clear()
          if process.wait_for_exit(5s) is none { halt(process, :ctrl_c) }
          for sent in Peers.sent[count..] {
            asked = warnings_for(
              sent.text.cut_text("please confirm").1 else "",
              if sent.to == priya { oak } else { home },
            )
            named.extend(asked)
            if answered.has(sent) { replied.extend(asked) }
          }
        }
        :enter(is_tom) => {
          guardian = if is_tom { "Tom Reed" } else { "Maria Lopez" }
          children = warnings_for(run_command(entering(guardian, home)).stdout, home)
          named.extend(children)
          entered.get_or_insert((guardian, home), []).extend(children)
        }
        :take_back(is_tom) => {
          guardian = if is_tom { "Tom Reed" } else { "Maria Lopez" }
          if entered.swap_remove((guardian, home)) is not none { take_back(guardian, home) }
        }
      }
    }

    last.write()
    shown = run_command(asking)
    expected = named.keys().filter(
      warning => not replied.has(warning)
        and not entered.any((_, children) => children.has(warning))
        and not shown.stdout.contains(warning.trim_prefix("closure-notice: ").cut_text(" is ").0)
    )
    expect shown.stderr.lines().map(line => "{line}\n").sorted() == expected.sorted()
  })
}

// ## The record's rules, whatever happens

// A roster of one household, where Maria and Tom each have one number and Ana and Ben one guardian.
data Version { is_ana_toms: Bool, is_ben_toms: Bool, is_phone_shared: Bool }

fn Version.phone_of(self, guardian: Str) -> Text {
  if guardian == "Tom" and not @is_phone_shared { tom } else { maria }
}

fn Version.guardian_of(self, child: Str) -> Text {
  if (if child == "Ana" { @is_ana_toms } else { @is_ben_toms }) { "Tom" } else { "Maria" }
}

fn Version.write(self) {
  guardians = ["Maria", "Tom"].map(name => Guardian { name, phones: [@phone_of(name)] })
  children = ["Ana", "Ben"].map(name => Child { name, guardians: [@guardian_of(name)] })
  write_roster([Household { id: "h", guardians, children }])
}

// What a parent said: who they are, the words that name their children, and any number they used.
data Word { guardian: Text, children: Text, phone: Text? }

fn Version.unconfirmed(self, words: [Word]) -> List<Text> {
  children: List<Text> = ["Ana", "Ben"]
  children.filter(
    child => not words.any(
      word => word.children.contains(child)
        and word.guardian == @guardian_of(child)
        and (word.phone is none or word.phone == @phone_of(word.guardian))
    )
  )
}

type Turn =
  | run(Halt)
  | correct(Version)
  | reply(which: u8)
  | at_the_door(is_tom: Bool)
  | taken_back(is_tom: Bool)

type Day = List<Turn> where it.size <= 8

test "whatever is resumed or corrected, a child is confirmed just by its guardian's word for it" (
  first: Version,
  day: Day,
) {
  with_services(() => {
    var version = first, words = List<Word>()
    version.write()
    make_record()
    for turn in [Turn.run(:kill)] + day + [Turn.run(:ctrl_c)] {
      match turn {
        :run(how) => {
          process = start_command("{resuming} --text-rate 1 --voice-rate 1 --retry-wait 5s")
          if process.wait_for_exit(14s) is none { halt(process, how) }
          listed = status_lines().filter(line => line.ends_with(" sent)"))
          expect listed.map(line => copy line.cut_text(" (").0) == version.unconfirmed(words)
        }
        :correct(next) => {
          version = next
          version.write()
        }
        :reply(which) => {
          sent = Peers.sent[Int(which) % Peers.sent.size]
          Peers.report(sent, "confirmed", sent.to)
          (opening, children) = sent.text.cut_text(", please confirm for ")
          words.push(Word {
            guardian: opening.cut_last(' ').1 else "",
            children: children else "",
            phone: sent.to,
          })
        }
        :at_the_door(is_tom) => {
          guardian = if is_tom { "Tom" } else { "Maria" }
          words.push(Word {
            guardian,
            children: run_command(entering(guardian, "h")).stdout,
            phone: none,
          })
        }
        :taken_back(is_tom) => {
          guardian = if is_tom { "Tom" } else { "Maria" }
          entered = words.filter(word => word.guardian == guardian and word.phone is none)
          words.retain(word => not entered.has(word))
          receipt = run_command(withdrawing(guardian, "h")).stdout
          for child in ["Ana", "Ben"] {
            expect receipt.count(child)
              == min(entered.count(word => word.children.contains(child)), 1)
          }
        }
      }
    }
  })
}
