# Notes

## Open questions
1. How far does "never" go in rule 13? A text begins a wait that can't be cut short, so texts can
   only go by what's known when they're sent. The voice service can still run out of work if the
   families left to it confirm meanwhile, or if it recovers or more than doubles its pace. And a
   refused call is still followed by a text, since the number may not take calls at all.
2. Does a phone that two guardians share get one turn in each round, or one for each of them? It's
   taken to get one for each, by rule 14, since a reply is only the word of the guardian who is named.

## Rules that must always hold
1. My child counts as confirmed only when someone authorized for that child has confirmed. A
   delivery receipt doesn't count, and nor does a stepsibling's parent.
2. The school keeps trying, by text and by voice and through each guardian who could answer, until
   every child in my household is confirmed or unreachable. Then it leaves us alone.
3. My household gets one message at a time, which names all our children, and we get time to answer
   it before the next.
4. Neither service is ever sent more requests than its rate limit allows, counting retries and polls.
5. A service that stalls or fails doesn't keep the other from reaching us.
6. When the office stops the run, it's told of every child who is still unconfirmed.
7. Stopping and starting again never exceeds either rate limit, if I let the command exit.
8. An unreachable child is on the final list unless confirmed at the office, and delays nobody else's
   notice.
9. Once a confirmation has been shown or logged, no kill, restart or simultaneous command loses it
   from the record, unless I was told that saving failed. Only `--withdraw` takes one back, and only
   the office entry that it names.
10. Whatever was resumed or corrected, my child is confirmed only by someone authorized, who
    confirmed for that child.
11. Resuming never exceeds either rate limit.
12. Once I'm told that an entry is taken back, no kill, restart or corrected roster makes it count
    again.
13. Repeat texts never leave a working voice service idle while my family awaits its first call.
14. Whatever was withdrawn or corrected, everyone who could confirm for my child is tried in turn.

## Other rules
- A confirmation counts only from the number that its message went to. One from any other number,
  even another guardian's, confirms nobody, and is logged with the household and both numbers.
- On a shared phone, a confirmation is taken to be that of the guardian whom the message names.
- A child with two homes is listed in both households, and is confirmed in each.
- A confirmation of any message of this run, or of its record, counts, however late. One of any
  other run's doesn't.
- An event that can't be read is logged and skipped, and confirms nobody. So is a confirmation that
  lacks its message or its number. The rest of its page counts.
- A page of events that isn't JSON, or is too large, is logged and asked for again. Until the service
  mends it, no later confirmation on that channel is heard.
- Without `--record` nothing is saved, so a run that's started again contacts everyone again, and
  forgets any `Retry-After`.
- Each run counts only its own requests, so two at once have to be given a share of each rate.
- A stop doesn't poll again, so its list can have children whose guardians have just confirmed.
- The list is only printed, and isn't saved to a file.
- A guardian of children in two households gets a message for each, and confirms each separately.
- On each channel, untried numbers go first, in the roster's order, with everyone's first usable
  number before anyone's second. A number is tried again only after every other that could help has
  had a try there since. A try that didn't go out counts.
- When there's a line, the households that a channel has tried least go first, and among them those
  that have had the fewest messages. One that certainly didn't go out isn't counted as had.
- A household whose entry was taken back goes ahead of them all, even after a resume, until a message
  may have gone out to it. It does so once on each channel at most, so a dead number holds nobody up.
- An entry doesn't stop its household's clock. If it's taken back, the household has the wait and the
  turn that it would have had, and the other channel may take that turn as it could any other.
- What `--withdraw` prints names all of the entry's children, even one whom another confirmation
  still covers.
- The voice service counts as working if, in the last 30 seconds, it has taken a call or had nobody to
  call. Texts leave it enough households to last for the retry wait and 15 seconds more, at twice its
  pace in those 30 seconds, or at its rate limit if that's less. That's 270 at the defaults.
- A family awaits its first call until one may have gone out. While one whose calls were refused does,
  families that have been called are left to the voice service too.
- A household that has had no message yet is never left to the voice service when a text could go.
- A message that may have gone out, as after a timeout or a 500, is followed by the whole retry
  wait. One that certainly didn't is followed by the other channel after 10 seconds, or at once if
  it was that channel's turn anyway.
- No failure ends the run, not even a wrong token, since the other service may still get through.
- Each service is polled about every 5 seconds, a page at a time. A household is retried until its
  confirmation has been read.
- A poll that fails is made again 5 seconds after any wait that it brought, so messages go out
  between.
- A request may take 10 seconds. One that ends in doubt counts against the rate limit for 10 more,
  so a failing service is sent less. `Retry-After` is obeyed for up to a day, and a 429 without one
  pauses that service for 5 seconds. Both hold for polls too, and even if the reply's body breaks
  off.
- The first request waits a second, since an earlier run may have only just exited.
- When a run ends, the requests under way get a second to be answered, and are then cut off and in
  doubt. The command exits no sooner than 10 seconds after any request ended in doubt. A confirmation
  that's read after the list is logged, but doesn't change the exit code.
- Only a second Ctrl-C or a kill ends the command sooner. A further SIGTERM or SIGHUP doesn't.
- The run doesn't wait for its log to be read, as by a pager or a paused terminal. Lines are kept
  until they can be written, but they hold up the list, and then the exit, for only half a second
  each. Any that are left then are dropped.
- A roster is refused if it's empty, has an unknown or repeated field, repeats a household's id or
  the name of a guardian or of a child within a household, or has a household with no children.
- A roster's slips are reported even if it's refused for something else, so long as it can be
  decoded.
- A blank name or a phone that isn't a JSON string is still refused, and isn't a slip.
- A message is saved before it's posted. If a stop or a `Retry-After` comes in between, it isn't
  posted, and counts as one that certainly didn't go out. One that a kill interrupted may have.
- A save that takes over 2 seconds counts as failed. What couldn't be saved is kept and tried again,
  and the log says if that works. It can delay the exit by 2 seconds.
- `--resume` is refused if it can't save that it has started, since a kill would then go unnoticed.
- A line of the record that can't be read, as after a kill, is skipped, and `--status` and
  `--resume` say so. Resuming then reads every reply again.
- A wait that has begun keeps its length, even if `--resume` is given another `--retry-wait`.
- A household that fell due while nothing ran is due from when the resumed run can begin, so the
  other channel can't take its turn for 30 seconds more.
- After a kill, the 15 seconds for reading replies begin after the wait for the rate limits. So a
  retry can then be held for 25 seconds.
- Correcting a number undoes the saved replies from it, and putting it back restores them.
- A reply that a corrected roster doesn't bear out is logged, and is saved in case a later one does.
- Time between runs is told by the machine's date. Setting that back never lengthens a wait or a
  `Retry-After` beyond its whole length, but setting it forward shortens them.
- While a resumed run reads replies, it holds only the households that may have had a message.
- A record's 18 hours run from the first message or confirmation that it has, even a message that
  didn't go out or an entry that was taken back.
- A resumed run with nobody left to contact changes nothing, and needs no service settings.
- A live run judges an office entry by the roster that it started with.
- A live run logs every entry that's taken back, even one that changes nothing under its roster. It
  logs an entry only if it covers someone new, and takes both kinds in the order saved.
- A run reads its record once more before it ends by itself, and before it prints its list, so that
  it misses no entry that was just taken back. It waits a second for each at most, and logs it if
  that wasn't enough. What the second reading logs comes after the list.
- `--status`, and a resumed run with nobody left to contact, read the record again once their warnings
  are written. If an entry was taken back meanwhile, its children are listed, and it takes another
  `--resume` to contact them.
- Of two clerks who take back the same entry at once, one is refused.
- `--status` counts a message as sent even if it went to a number that has since been corrected.
- A roster that a run would refuse is refused by `--prepare`, `--status`, `--confirm` and
  `--withdraw` too. They don't report its slips.
