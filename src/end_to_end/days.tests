// Drawn days of runs, entries, withdrawals and corrections, each compared with a plain model.
import server/scenarios { Peers, read_file, run_command, start_command, wait }
import ../fakes { FakeServices }
import ../main { with_services }
import ../samples { elm, maria, oak, priya, tom }
import ./helpers/records {
  asking, enter, entering, lost, make_record, recorded, resuming, status_lines, take_back,
  withdrawing,
}
import ./helpers/rosters {
  Child, Guardian, Household, enroll, mistype, restore_sample, write_roster,
}
import ./helpers/runs { Halt, answer, halt, stop }

with scenarios, Peers = FakeServices {}

// ## Who is confirmed

// A roster of one household, where Maria and Tom each have one number and Ana and Ben one guardian.
data Version { is_ana_toms: Bool, is_ben_toms: Bool, is_phone_shared: Bool }

fn Version.phone_of(self, guardian: Str) -> Text {
  if guardian == "Tom" and not @is_phone_shared { tom } else { maria }
}

fn Version.guardian_of(self, child: Str) -> Text {
  if (if child == "Ana" { @is_ana_toms } else { @is_ben_toms }) { "Tom" } else { "Maria" }
}

fn Version.write(self) {
  guardians = ["Maria", "Tom"].map(name => Guardian { name, phones: [@phone_of(name)] })
  children = ["Ana", "Ben"].map(name => Child { name, guardians: [@guardian_of(name)] })
  write_roster([Household { id: "h", guardians, children }])
}

// What a parent said: who they are, the words that name their children, and any number they used.
data Word { guardian: Text, children: Text, phone: Text? }

fn Version.unconfirmed(self, words: [Word]) -> List<Text> {
  children: List<Text> = ["Ana", "Ben"]
  children.filter(
    child => not words.any(
      word => word.children.contains(child)
        and word.guardian == @guardian_of(child)
        and (word.phone is none or word.phone == @phone_of(word.guardian))
    )
  )
}

type Turn =
  | run(Halt)
  | correct(Version)
  | reply(which: u8)
  | at_the_door(is_tom: Bool)
  | taken_back(is_tom: Bool)

type Day = List<Turn> where it.size <= 8

test "whatever is resumed or corrected, a child is confirmed just by its guardian's word for it" (
  first: Version,
  day: Day,
) {
  with_services(() => {
    var version = first, words = List<Word>()
    version.write()
    make_record()
    for turn in [Turn.run(:kill)] + day + [Turn.run(:ctrl_c)] {
      match turn {
        :run(how) => {
          process = start_command("{resuming} --text-rate 1 --voice-rate 1 --retry-wait 5s")
          if process.wait_for_exit(14s) is none { halt(process, how) }
          listed = status_lines().filter(line => line.ends_with(" sent)"))
          expect listed.map(line => copy line.cut_text(" (").0) == version.unconfirmed(words)
        }
        :correct(next) => {
          version = next
          version.write()
        }
        :reply(which) => {
          sent = Peers.sent[Int(which) % Peers.sent.size]
          Peers.report(sent, "confirmed", sent.to)
          (opening, children) = sent.text.cut_text(", please confirm for ")
          words.push(Word {
            guardian: opening.cut_last(' ').1 else "",
            children: children else "",
            phone: sent.to,
          })
        }
        :at_the_door(is_tom) => {
          guardian = if is_tom { "Tom" } else { "Maria" }
          words.push(Word {
            guardian,
            children: run_command(entering(guardian, "h")).stdout,
            phone: none,
          })
        }
        :taken_back(is_tom) => {
          guardian = if is_tom { "Tom" } else { "Maria" }
          entered = words.filter(word => word.guardian == guardian and word.phone is none)
          words.retain(word => not entered.has(word))
          receipt = run_command(withdrawing(guardian, "h")).stdout
          for child in ["Ana", "Ben"] {
            expect receipt.count(child)
              == min(entered.count(word => word.children.contains(child)), 1)
          }
        }
      }
    }
  })
}

// ## Children whom the roster has lost

type Export = whole | new_address | new_name | swapped_children

fn Export.write(self) {
  match self {
    :whole => restore_sample()
    :new_address => mistype([(elm, "14 Elm Rd")])
    :new_name => mistype([("Cleo Reed", "Cleo Lopez")])
    :swapped_children => mistype([("Ana Lopez", "#"), ("Dev Shah", "Ana Lopez"), ("#", "Dev Shah")])
  }
}

type Chore = export(Export) | run(is_answered: Bool) | enter(is_tom: Bool) | take_back(is_tom: Bool)
type Chores = List<Chore> where it.size <= 8

// The warning for each child whom these words name in this household.
fn warnings_for(words: Str, household: Str) -> List<Text> {
  ["Ana Lopez", "Ben Reed", "Cleo Reed", "Cleo Lopez", "Dev Shah"]
    .filter(child => words.contains(child))
    .map(child => lost(child, household))
}

test "whatever the roster loses, each child who was asked for or entered is confirmed, listed or warned of" (
  chores: Chores,
  last: Export,
) {
  with_services(() => {
    make_record()
    var home: Text = elm, named = Set<Text>(), replied = Set<Text>()
    var entered = Map<(Text, Text), List<Text>>()
    for chore in chores {
      match chore {
        :export(export) => {
          export.write()
          home = if export is :new_address { "14 Elm Rd" } else { elm }
        }
        :run(is_answered) => {
          if is_answered {
            for channel in ["text", "voice"] { answer(channel, [maria, priya]) }
          }

          count = Peers.sent.size
          process = start_command("{resuming} --retry-wait 10s")

          // Replies stop in time for a poll to read them all, since only a saved one counts.
          wait(4s)
          answered =
            Peers.sent[count..].filter(sent => Peers.answering.has((sent.channel, sent.to)))
          Peers.answering.clear()
          if process.wait_for_exit(5s) is none { halt(process, :ctrl_c) }
          for sent in Peers.sent[count..] {
            asked = warnings_for(
              sent.text.cut_text("please confirm").1 else "",
              if sent.to == priya { oak } else { home },
            )
            named.extend(asked)
            if answered.has(sent) { replied.extend(asked) }
          }
        }
        :enter(is_tom) => {
          guardian = if is_tom { "Tom Reed" } else { "Maria Lopez" }
          children = warnings_for(run_command(entering(guardian, home)).stdout, home)
          named.extend(children)
          entered.get_or_insert((guardian, home), []).extend(children)
        }
        :take_back(is_tom) => {
          guardian = if is_tom { "Tom Reed" } else { "Maria Lopez" }
          if entered.swap_remove((guardian, home)) is not none { take_back(guardian, home) }
        }
      }
    }

    last.write()
    shown = run_command(asking)
    expected = named.keys().filter(
      warning => not replied.has(warning)
        and not entered.any((_, children) => children.has(warning))
        and not shown.stdout.contains(warning.trim_prefix("closure-notice: ").cut_text(" is ").0)
    )
    expect shown.stderr.lines().map(line => "{line}\n").sorted() == expected.sorted()
  })
}

// ## The record's age

table Lapse | length: Duration {
  hours     | 9h - 1m
  minutes   | 3m
  days      | 48h
  set_back  | 0s - 7h
}

type Errand = pass(Lapse) | resume | enter | take_back
type Errands = List<Errand> where it.size <= 8

test "a record can be resumed for just 18 hours from its first message or entry, and used after" (
  errands: Errands,
) {
  with_services(() => {
    phone = enroll(1)[0]
    make_record()

    // The date is how far the clock has been moved. What the commands take adds under a minute.
    var date = 0s, first: Duration? = none, is_entered = false
    for errand in errands + [Errand.resume] {
      match errand {
        :pass(lapse) => {
          scenarios.move_clock(lapse.length)
          date += lapse.length
        }
        :resume => if first is some(began) and date - began > 18h {
          before = read_file("today")
          process = start_command(resuming)
          expect process.wait_for_exit(1s) == 2 and process.stderr().contains("name a new file")
          expect process.stdout() == "" and read_file("today") == before
          expect run_command(asking).exit_code == if is_entered { 0 } else { 1 }
        } else if is_entered {
          expect run_command(resuming).exit_code == 0
        } else {
          process = start_command(resuming)
          wait(2s)
          expect stop(process) == ["c"]
          first = first else date
        }
        :enter => {
          enter("g", phone)
          (first, is_entered) = (first else date, true)
        }
        :take_back => if replace(edit is_entered, false) { take_back("g", phone) }
      }
    }
  })
}

// ## The log of the office's changes

// The guardian's entry is made, or taken back if it stands.
data Visit { is_tom: Bool, follows_at_once: Bool }
type Visits = List<Visit> where it.size <= 8

test "however close together the office's changes are, the log gives them in the order saved" (
  visits: Visits,
) {
  with_services(() => {
    process = start_command(recorded)
    wait(2s)
    var entered = List<Text>(), expected = List<Text>()
    for visit in visits {
      if not visit.follows_at_once { wait(1s) }
      guardian = if visit.is_tom { "Tom Reed" } else { "Maria Lopez" }
      deed = if entered.has(guardian) {
        take_back(guardian, elm)
        entered.retain(each => each != guardian)
        "'s entry was taken back"
      } else {
        enter(guardian, elm)
        entered.push(guardian)
        " confirmed at the office"
      }

      left = ["3 children", "1 child", "0 children"][entered.size]
      expected.push("{elm}: {guardian}{deed}, which leaves {left} there")
    }

    _ = stop(process)
    expect process.stderr().lines()[1..].join("\n") == expected.join("\n")
  })
}
