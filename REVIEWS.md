# Reviews

## 2027-01-06, at 7db85f3

Tried on the built program, against stand-in services on real sockets:
- Five kills and resumes of a run for 3,000 households, 20 clerks at once, a second sender, and a
  record that can't grow. No logged confirmation was lost, and both rate limits held at the kills.
- Stalls, 500s, a wrong token, a `Retry-After` across a resume, odd events and cursors, and a 15 MB
  page.
- Odd names, notices and waits, a shared phone, corrected rosters, and a log sent to a file.
- Records that were cut short, doubled, linked or replaced, and one for 100,000 households.

### Bugs, worst first

**1. After a withdrawal or a corrected number, the other guardian isn't contacted for a long time.**
- Input: with the sample roster, `--prepare`, then `--confirm "Maria Lopez" --household "14 Elm St"`,
  then `--resume --retry-wait 2s`. Nobody replies. Once Tom has had 10 messages, take back Maria's
  entry.
- Right answer: Maria is contacted, and then the messages go round her two numbers and Tom's. Only
  Tom can confirm for Ben. README.md says "Each channel goes round the numbers of the guardians who
  could still confirm", and rule 2 in NOTES.md says "through each guardian who could answer".
- What it did: the next 22 messages all went to Maria. At the default wait, that's about 45 minutes
  in which nobody who can confirm for Ben is tried.
- Also: run with `--record` until that household has had 24 messages, stop, change Maria's second
  number and `--resume`. The next 8 all went to the new number, and none to Tom or to her first.

**2. A text service that stalls or answers 500 keeps a working voice service from calling.**
- Input: 200 households with one number each, `--text-rate 100`, and the default voice rate and wait.
  No text is delivered, and each request to send one stalls. Polls work, and every call is confirmed.
- Right answer: the calls go on until every family has had one, about 4 minutes in, which allows the
  whole wait after the first text. Rule 5 says that a service that stalls or fails doesn't keep the
  other from reaching us, and README.md that it "holds nobody up for long".
- What it did: the last family was first called at 487 s. No call was made from 183 to 292 s, or from
  343 to 474 s, though families were still unreached. That last one had three stalled texts in a row.
  With 500s in place of stalls, 5 families still had no call at 9 minutes. The same stall took 247 s
  at `--text-rate 10`, and with 401s the run took 132 s.
- Each step keeps to a rule in README.md or NOTES.md. It's the rules together that break rule 5.

**3. `--resume` can say that every child is confirmed after an entry has been taken back.** It's rare.
- Input: a record in which the office has confirmed all of 100,000 households. Start `--resume`, and
  within 0.1 s, `--withdraw` one entry. Or use one household with a slip, give `--resume` a full pipe
  as standard error, take the entry back, and then read the pipe.
- Right answer: that child is contacted or listed. NOTES.md says that a run reads its record once
  more before it prints its list, "so that it misses no entry that was just taken back".
- What it did: after `--withdraw` had printed "Took back" and exited, `--resume` printed "Every child
  is confirmed." and exited 0. That was 7 times in 7 at 100,000 households, and in the one try with
  the pipe. At 2,000 households and no pipe, it wasn't seen.

### For the owner to decide

These look deliberate, or are named in README.md or NOTES.md. Each was tried, and could hurt a user.

1. **Should a damaged record be able to say that all is well?** With the last 5 bytes cut off a
   withdrawal's line, the entry counts again. `--resume` warns only of "1 unreadable line", prints
   "Every child is confirmed." and exits 0. If the whole line is gone, there's no warning.
2. **Should `--resume` question an old record?** With yesterday's file name and the same words,
   `--record` is refused and suggests `--resume` first. That prints "Every child is confirmed.",
   sends nothing, and shows no date.
3. **Should the first message after a withdrawal go to that guardian?** With the sample roster, Tom's
   entry was taken back at 4 s. Maria was called at 122 s, and Tom first heard at 243 s. Half of that
   is open question 1 in NOTES.md.
4. **Should `--withdraw` say what happens next?** It prints the same line when the mistaken entry has
   ended the run, so that nobody is contacted without `--resume`. It also names a child whom another
   entry still covers (open question 2).
5. **Should a run notice that its files were replaced?** After a copy of the record was renamed over
   it, as an editor or a sync tool does, a second sender was let in, and the text service got 20
   requests in a second against a limit of 10. After a household was added to the roster, the live
   run ended with "Every child is confirmed.", while `--status` listed the new child.
6. **Are these still wanted?** They were settled before. A page of events that isn't JSON blocks that
   channel's replies while the retries go on, and a stop lists a child whose guardian has just
   replied.
