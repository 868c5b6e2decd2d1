# Reviews

## 2027-01-06, at 7db85f3

Tried on the built program, against stand-in services on real sockets:
- Five kills and resumes of a run for 3,000 households, 20 clerks at once, a second sender, and a
  record that can't grow. No logged confirmation was lost, and both rate limits held at the kills.
- Stalls, 500s, a wrong token, a `Retry-After` across a resume, odd events and cursors, and a 15 MB
  page.
- Odd names, notices and waits, a shared phone, corrected rosters, and a log sent to a file.
- Records that were cut short, doubled, linked or replaced, and one for 100,000 households.

### Bugs, worst first

**1. After a withdrawal or a corrected number, the other guardian isn't contacted for a long time.**
- Input: with the sample roster, `--prepare`, then `--confirm "Maria Lopez" --household "14 Elm St"`,
  then `--resume --retry-wait 2s`. Nobody replies. Once Tom has had 10 messages, take back Maria's
  entry.
- Right answer: Maria is contacted, and then the messages go round her two numbers and Tom's. Only
  Tom can confirm for Ben. README.md says "Each channel goes round the numbers of the guardians who
  could still confirm", and rule 2 in NOTES.md says "through each guardian who could answer".
- What it did: the next 22 messages all went to Maria. At the default wait, that's about 45 minutes
  in which nobody who can confirm for Ben is tried.
- Also: run with `--record` until that household has had 24 messages, stop, change Maria's second
  number and `--resume`. The next 8 all went to the new number, and none to Tom or to her first.

**2. A text service that stalls or answers 500 keeps a working voice service from calling.**
- Input: 200 households with one number each, `--text-rate 100`, and the default voice rate and wait.
  No text is delivered, and each request to send one stalls. Polls work, and every call is confirmed.
- Right answer: the calls go on until every family has had one, about 4 minutes in, which allows the
  whole wait after the first text. Rule 5 says that a service that stalls or fails doesn't keep the
  other from reaching us, and README.md that it "holds nobody up for long".
- What it did: the last family was first called at 487 s. No call was made from 183 to 292 s, or from
  343 to 474 s, though families were still unreached. That last one had three stalled texts in a row.
  With 500s in place of stalls, 5 families still had no call at 9 minutes. The same stall took 247 s
  at `--text-rate 10`, and with 401s the run took 132 s.
- Each step keeps to a rule in README.md or NOTES.md. It's the rules together that break rule 5.

**3. `--resume` can say that every child is confirmed after an entry has been taken back.** It's rare.
- Input: a record in which the office has confirmed all of 100,000 households. Start `--resume`, and
  within 0.1 s, `--withdraw` one entry. Or use one household with a slip, give `--resume` a full pipe
  as standard error, take the entry back, and then read the pipe.
- Right answer: that child is contacted or listed. NOTES.md says that a run reads its record once
  more before it prints its list, "so that it misses no entry that was just taken back".
- What it did: after `--withdraw` had printed "Took back" and exited, `--resume` printed "Every child
  is confirmed." and exited 0. That was 7 times in 7 at 100,000 households, and in the one try with
  the pipe. At 2,000 households and no pipe, it wasn't seen.

### For the owner to decide

These look deliberate, or are named in README.md or NOTES.md. Each was tried, and could hurt a user.

1. **Should a damaged record be able to say that all is well?** With the last 5 bytes cut off a
   withdrawal's line, the entry counts again. `--resume` warns only of "1 unreadable line", prints
   "Every child is confirmed." and exits 0. If the whole line is gone, there's no warning.
2. **Should `--resume` question an old record?** With yesterday's file name and the same words,
   `--record` is refused and suggests `--resume` first. That prints "Every child is confirmed.",
   sends nothing, and shows no date.
3. **Should the first message after a withdrawal go to that guardian?** With the sample roster, Tom's
   entry was taken back at 4 s. Maria was called at 122 s, and Tom first heard at 243 s. Half of that
   is open question 1 in NOTES.md.
4. **Should `--withdraw` say what happens next?** It prints the same line when the mistaken entry has
   ended the run, so that nobody is contacted without `--resume`. It also names a child whom another
   entry still covers (open question 2).
5. **Should a run notice that its files were replaced?** After a copy of the record was renamed over
   it, as an editor or a sync tool does, a second sender was let in, and the text service got 20
   requests in a second against a limit of 10. After a household was added to the roster, the live
   run ended with "Every child is confirmed.", while `--status` listed the new child.
6. **Are these still wanted?** They were settled before. A page of events that isn't JSON blocks that
   channel's replies while the retries go on, and a stop lists a child whose guardian has just
   replied.

## 2027-01-06, a second review, at ffd6729

The code is the same, so the three bugs above stand. This review looked elsewhere, again with the
built program and stand-in services on real sockets:
- HTTPS, with a bad certificate, stalled handshakes and a killed TLS helper. URLs with a path or a
  query, 19 statuses, dates in `Retry-After`, chunked and unsized bodies, and pages of 1 to 5,000
  events.
- Closed, full and slow output streams, a paused or closed terminal, `nohup`, a suspended run, and
  too few file descriptors.
- Notices in other encodings, input from pipes, repeated options, and 500 children in one household.
- Runs of up to 15 minutes at the default wait, with unanswered texts, dead numbers or slow services.
  Rates of 1 and 1,000, and entries at the office during a busy run with 8 readers of `--status`.

No child was wrongly confirmed, and both rate limits held wherever they were measured.

### Bugs, worst first

All three are small. The first three questions below matter more to a family.

**4. A message that's refused with 408 or 499 is treated as one that may have gone out.**
- Input: one household and `--record`. The text service answers the message with 408, or with 499.
- Right answer: a call 10 seconds later, and "(0 sent)" in `--status` until then, as with a 400.
  SERVICES.md says of any 4xx that the message won't be sent, and NOTES.md that the other channel then
  follows after 10 seconds.
- What it did: the call came at 122 s, and `--status` showed "(1 sent)" for a family that had had
  nothing.

**5. At the highest rates, a very large run says that saving failed on a healthy disk.**
- Input: 100,000 households, half of whom confirm, with `--record`, `--text-rate 1000` and
  `--voice-rate 1000`. A clerk makes an entry and takes it back every 7 seconds or so.
- Right answer: no failure is logged, and the office is heeded within 2 seconds, as README.md says.
- What it did: in two of three runs of about 45 s, it logged "Saving failed, so a restart may lose
  what follows" three or four times, and each time recovered. In one, 2 of the clerk's 10 changes
  took 2.1 and 2.2 s. All three sent only about 350 texts a second. Neither the warning nor the delay
  was seen at 50,000 households, at rates of 200, or at the default voice rate.

**6. `--check` exits 101 if its output can't be written.**
- Input: the sample notice and roster, with `--check > /dev/full`.
- Right answer: exit 3, with the report on standard error, as README.md's table says and `--confirm`
  does.
- What it did: it printed only "The program couldn't write its standard output.", and exited 101.

### For the owner to decide

These look deliberate, or follow from README.md or NOTES.md. Each was tried, and could hurt a user.

7. **Should a family that has never been called lose its turn to yet another text?** Take 300
   households, the default settings and two healthy services. Nobody answers a text, and every call is
   confirmed. The last family had four texts, and its first call at 611 s. The voice service was idle
   for over 400 s of that. With `--text-rate 100`, it was six texts and 897 s. So bug 2's idle voice
   service needs no failure, and a fix for that should try this too.
8. **Should a household with a working number get no notice because of a slip?** In the sample roster,
   add a space after Dev's guardian, as `"Priya Shah "`. The slip is logged, but Priya is sent
   nothing, the list says "no number to call", and `--confirm` refuses her. A ticket asked for this,
   though README.md says "Each household first gets one text".
9. **Should a family that has had nothing wait behind other families' repeats?** Take 2,000 households
   that don't answer, and the defaults. The first has two numbers that both services refuse, and then
   a good one. It first heard at 405 s, when every other household had had two or three messages.
10. **Should `--resume` say that the roster has lost unconfirmed children?** Stop the sample with 14
    Elm St unconfirmed, and resume with a roster that lacks it, as a partial export might. It prints
    "Every child is confirmed." and exits 0, with no warning.
11. **Should a live run log an entry that it ignores?** A grandmother was added to the roster during a
    run, and confirmed at the office for three children. The run logged nothing, kept contacting the
    family and listed all three, while `--status` had them confirmed.
12. **Should a record be resumable with another service?** With a new service at TEXT_URL, `--resume`
    polled it from the old one's cursor, 86. All 30 families confirmed there, and at a stop 28 s
    later, all were listed as unconfirmed. Nothing was logged.
13. **Should a long `Retry-After` be logged, and should its date go by the service's clock?** A service
    whose `Date` was an hour ahead of the machine's asked for a wait until 5 s after that. It got no
    further text or poll in 20 s, nor in 20 s of `--resume`. The first log said only "status 429", and
    the second said nothing of a wait.
14. **Should a repeated `--withdraw` or `--confirm` be refused?** With `--withdraw "Maria Lopez"
    --withdraw "Tom Reed"`, only the last is acted on and named, and the command exits 0.
