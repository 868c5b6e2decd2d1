// Drawn days of runs, entries, withdrawals and corrections, each compared with a plain model.
import server/scenarios { Peers, read_file, run_command, start_command, wait }
import ../fakes { FakeServices }
import ../main { with_services }
import ../samples { elm, maria, oak, priya, tom }
import ./helpers/records {
  asking, enter, entering, lost, make_record, recorded, resuming, status_lines, take_back,
  withdrawing,
}
import ./helpers/rosters {
  Child, Guardian, Household, enroll, mistype, restore_sample, write_roster,
}
import ./helpers/runs { Halt, answer, halt, stop }

with scenarios, Peers = FakeServices {}

// What can happen in a day. Each test narrows this to the steps that its model knows, so that none
// of its draws is wasted.
type Step =
  | resume(Halt, is_answered: Bool)
  | enter(Parent)
  | take_back(Parent)
  | reply(which: u8)
  | reassign(Custody)
  | export(Export)
  | move_clock(Lapse)
  | pause

table Parent | full_name: Str {
  maria      | "Maria Lopez"
  tom        | "Tom Reed"
}

// ## Who is confirmed

// A roster of one household, where Maria and Tom each have one number and Ana and Ben one guardian.
data Custody { is_ana_toms: Bool, is_ben_toms: Bool, is_phone_shared: Bool }

fn Custody.phone_of(self, guardian: Str) -> Text {
  if guardian == "Tom Reed" and not @is_phone_shared { tom } else { maria }
}

fn Custody.guardian_of(self, child: Str) -> Text {
  if (if child == "Ana" { @is_ana_toms } else { @is_ben_toms }) {
    "Tom Reed"
  } else {
    "Maria Lopez"
  }
}

fn Custody.write(self) {
  guardians = ["Maria Lopez", "Tom Reed"].map(name => Guardian { name, phones: [@phone_of(name)] })
  children = ["Ana", "Ben"].map(name => Child { name, guardians: [@guardian_of(name)] })
  write_roster([Household { id: "h", guardians, children }])
}

// What a parent said: who they are, the words that name their children, and any number they used.
data Word { guardian: Text, children: Text, phone: Text? }

fn Custody.unconfirmed(self, words: [Word]) -> List<Text> {
  children: List<Text> = ["Ana", "Ben"]
  children.filter(
    child => not words.any(
      word => word.children.contains(child)
        and word.guardian == @guardian_of(child)
        and (word.phone is none or word.phone == @phone_of(word.guardian))
    )
  )
}

type CustodyStep = Step
  where it is :resume(_, _) | :enter(_) | :take_back(_) | :reply(_) | :reassign(_)

type CustodyDay = List<CustodyStep> where it.size <= 8

test "whatever is resumed or corrected, a child is confirmed just by its guardian's word for it" (
  first: Custody,
  day: CustodyDay,
) {
  with_services(() => {
    var custody = first, words = List<Word>()
    custody.write()
    make_record()
    for step in [Step.resume(:kill, false)] + day + [Step.resume(:ctrl_c, false)] {
      match step {
        :resume(how, _) => {
          process = start_command("{resuming} --text-rate 1 --voice-rate 1 --retry-wait 5s")
          if process.wait_for_exit(14s) is none { halt(process, how) }
          listed = status_lines().filter(line => line.ends_with(" sent)"))
          expect listed.map(line => copy line.cut_text(" (").0) == custody.unconfirmed(words)
        }
        :reassign(next) => {
          custody = next
          custody.write()
        }
        :reply(which) => {
          sent = Peers.sent[Int(which) % Peers.sent.size]
          Peers.report(sent, "confirmed", sent.to)
          (opening, children) = sent.text.cut_text(", please confirm for ")
          words.push(Word {
            guardian: opening.cut_last('.').1?.trim() else "",
            children: children else "",
            phone: sent.to,
          })
        }
        :enter(parent) => {
          guardian = parent.full_name
          words.push(Word {
            guardian,
            children: run_command(entering(guardian, "h")).stdout,
            phone: none,
          })
        }
        :take_back(parent) => {
          guardian = parent.full_name
          entered = words.filter(word => word.guardian == guardian and word.phone is none)
          words.retain(word => not entered.has(word))
          receipt = run_command(withdrawing(guardian, "h")).stdout
          for child in ["Ana", "Ben"] {
            expect receipt.count(child)
              == min(entered.count(word => word.children.contains(child)), 1)
          }
        }
        else => panic("it isn't drawn")
      }
    }
  })
}

// ## Children whom the roster has lost

type Export = whole | new_address | new_name | swapped_children

fn Export.write(self) {
  match self {
    :whole => restore_sample()
    :new_address => mistype([(elm, "14 Elm Rd")])
    :new_name => mistype([("Cleo Reed", "Cleo Lopez")])
    :swapped_children => mistype([("Ana Lopez", "#"), ("Dev Shah", "Ana Lopez"), ("#", "Dev Shah")])
  }
}

type ExportStep = Step where it is :resume(_, _) | :enter(_) | :take_back(_) | :export(_)
type ExportDay = List<ExportStep> where it.size <= 8

// The warning for each child whom these words name in this household.
fn warnings_for(words: Str, household: Str) -> List<Text> {
  ["Ana Lopez", "Ben Reed", "Cleo Reed", "Cleo Lopez", "Dev Shah"]
    .filter(child => words.contains(child))
    .map(child => lost(child, household))
}

test "whatever the roster loses, each child who was asked for or entered is confirmed, listed or warned of" (
  day: ExportDay,
  last: Export,
) {
  with_services(() => {
    make_record()
    var home: Text = elm, named = Set<Text>(), replied = Set<Text>()
    var entered = Map<(Text, Text), List<Text>>()
    for step in day {
      match step {
        :export(export) => {
          export.write()
          home = if export is :new_address { "14 Elm Rd" } else { elm }
        }
        :resume(_, is_answered) => {
          if is_answered {
            for channel in ["text", "voice"] { answer(channel, [maria, priya]) }
          }

          count = Peers.sent.size
          process = start_command("{resuming} --retry-wait 10s")

          // Replies stop in time for a poll to read them all, since only a saved one counts.
          wait(4s)
          answered =
            Peers.sent[count..].filter(sent => Peers.answering.has((sent.channel, sent.to)))
          Peers.answering.clear()
          if process.wait_for_exit(5s) is none { halt(process, :ctrl_c) }
          for sent in Peers.sent[count..] {
            asked = warnings_for(
              sent.text.cut_text("please confirm").1 else "",
              if sent.to == priya { oak } else { home },
            )
            named.extend(asked)
            if answered.has(sent) { replied.extend(asked) }
          }
        }
        :enter(parent) => {
          guardian = parent.full_name
          children = warnings_for(run_command(entering(guardian, home)).stdout, home)
          named.extend(children)
          entered.get_or_insert((guardian, home), []).extend(children)
        }
        :take_back(parent) => {
          guardian = parent.full_name
          if entered.swap_remove((guardian, home)) is not none { take_back(guardian, home) }
        }
        else => panic("it isn't drawn")
      }
    }

    last.write()
    shown = run_command(asking)
    expected = named.keys().filter(
      warning => not replied.has(warning)
        and not entered.any((_, children) => children.has(warning))
        and not shown.stdout.contains(warning.trim_prefix("closure-notice: ").cut_text(" is ").0)
    )
    expect shown.stderr.lines().map(line => "{line}\n").sorted() == expected.sorted()
  })
}

// ## The record's age

table Lapse | length: Duration {
  hours     | 9h - 1m
  minutes   | 3m
  days      | 48h
  set_back  | 0s - 7h
}

type AgeStep = Step where it is :resume(_, _) | :enter(_) | :take_back(_) | :move_clock(_)
type AgeDay = List<AgeStep> where it.size <= 8

// There's one guardian, who stands for either parent, and who never replies.
test "a record can be resumed for just 18 hours from its first message or entry, and used after" (
  day: AgeDay,
) {
  with_services(() => {
    phone = enroll(1)[0]
    make_record()

    // The date is how far the clock has been moved. What the commands take adds under a minute.
    var date = 0s, first: Duration? = none, is_entered = false
    for step in day + [Step.resume(:ctrl_c, false)] {
      match step {
        :move_clock(lapse) => {
          scenarios.move_clock(lapse.length)
          date += lapse.length
        }
        :resume(_, _) => if first is some(began) and date - began > 18h {
          before = read_file("today")
          process = start_command(resuming)
          expect process.wait_for_exit(1s) == 2 and process.stderr().contains("name a new file")
          expect process.stdout() == "" and read_file("today") == before
          expect run_command(asking).exit_code == if is_entered { 0 } else { 1 }
        } else if is_entered {
          expect run_command(resuming).exit_code == 0
        } else {
          process = start_command(resuming)
          wait(2s)
          expect stop(process) == ["c"]
          first = first else date
        }
        :enter(_) => {
          enter("g", phone)
          (first, is_entered) = (first else date, true)
        }
        :take_back(_) => if replace(edit is_entered, false) { take_back("g", phone) }
        else => panic("it isn't drawn")
      }
    }
  })
}

// ## The log of the office's changes

// Only about a third of these change anything, so there are more of them.
type OfficeStep = Step where it is :enter(_) | :take_back(_) | :pause
type OfficeDay = List<OfficeStep> where it.size <= 24

test "however close together the office's changes are, the log gives them in the order saved" (
  day: OfficeDay,
) {
  with_services(() => {
    process = start_command(recorded)
    wait(2s)
    var entered = Set<Parent>(), expected = List<Text>()
    for step in day {
      deed: Text? = match step {
        :enter(parent) => {
          enter(parent.full_name, elm)
          if entered.add(parent) { "{parent.full_name} confirmed at the office" } else { none }
        }
        :take_back(parent) => if entered.has(parent) {
          take_back(parent.full_name, elm)
          entered.swap_remove(parent)
          "{parent.full_name}'s entry was taken back"
        } else {
          none
        }
        :pause => {
          wait(1s)
          none
        }
        else => panic("it isn't drawn")
      }

      left = ["3 children", "1 child", "0 children"][entered.size]
      if deed is some(words) { expected.push("{elm}: {words}, which leaves {left} there") }
    }

    _ = stop(process)
    expect process.stderr().lines()[1..].join("\n") == expected.join("\n")
  })
}
