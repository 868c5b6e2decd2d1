# Notes

## Rules that must always hold
1. Whatever was resumed or corrected, my child counts as confirmed only when someone authorized has
   confirmed for that child. A delivery receipt doesn't count, and nor does a stepsibling's parent.
2. Whatever was withdrawn or corrected, the school keeps trying, by text and by voice and through
   each guardian who could answer, one after another, until every child in my household is confirmed
   or unreachable. Then it leaves us alone.
3. My household gets one message at a time, which names all our children, and we get time to answer
   it before the next.
4. Neither service is ever sent more requests than its rate limit allows, counting retries and polls.
   That holds when I resume a record, and when I start again after letting the command exit. Nobody
   may replace a live record, though, since that lets in a second sender.
5. A service that stalls or fails doesn't keep the other from reaching us.
6. When a run is stopped or ends, the office is told of every child who is still unconfirmed, even
   an unreachable one.
7. An unreachable child delays nobody else's notice.
8. Once a confirmation has been shown or logged, no kill, restart or simultaneous command loses it
   from the record, unless I was told that saving failed. Only `--withdraw` takes one back, and only
   the office entry that it names.
9. Once I'm told that an entry is taken back, no kill, restart or corrected roster makes it count
   again, so long as the withdrawal's line in the record isn't damaged.
10. While my family awaits its first call, no repeat text is sent that would leave a working voice
    service idle, going by what's known when the text is sent.

## Other rules
These are the ones that neither SPEC.md nor README.md gives.

### The roster
- A roster is refused if it's empty, has an unknown or repeated field, has a blank name or a phone
  that isn't a JSON string, repeats a household's id or the name of a guardian or of a child within a
  household, or has a household with no children. Its slips are reported even then, so long as it can
  be decoded.
- `--prepare`, `--status`, `--confirm` and `--withdraw` refuse the same rosters as a run, but don't
  report the slips of one that they accept.
- Each household stands by itself. A child with two homes is listed and confirmed in each, and a
  guardian in two households gets a message for each, and confirms each separately.
- A phone that two guardians share is tried once for each of them in every round, since a reply is
  only the word of the guardian whom the message names.

### Replies
- Each service is polled about every 5 seconds, a page at a time. A household is retried until its
  confirmation has been read. A stop doesn't poll again, so its list can have children whose
  guardians have just confirmed.
- A confirmation of any message of this run, or of its record, counts, however late. One of any
  other run's doesn't.
- An event that can't be read is logged and skipped, and confirms nobody. So is a confirmation that
  lacks its message or its number. The rest of its page counts.
- A poll that fails is made again 5 seconds after any wait that it brought, so messages go out
  between. A page that isn't JSON, or is too large, fails its poll, and no later confirmation on that
  channel is heard until the service mends it.

### Who is tried next
- On each channel, a household's untried numbers go first, in the roster's order, with everyone's
  first usable number before anyone's second. A try that didn't go out counts as that number's try.
- When there's a line, the households that a channel has tried least go first, and among them those
  that have had the fewest messages. One that certainly didn't go out isn't counted as had.
- A household whose entry was taken back goes ahead of them all, even after a resume, until a message
  may have gone out to it. It does so once on each channel at most, so a dead number holds nobody up.
- A message that certainly didn't go out is followed by the other channel after 10 seconds, or at
  once if it was that channel's turn anyway. So a refused call is followed by a text, since the
  number may not take calls at all.

### The line for calls
- The voice service counts as working if, in the last 30 seconds, it has taken a call or had nobody to
  call. Texts leave it enough households to last for the retry wait and 15 seconds more, at twice its
  pace in those 30 seconds, or at its rate limit if that's less. That's 270 at the defaults. It can
  still run out of work if those families confirm meanwhile, or if it recovers or more than doubles
  its pace.
- A family awaits its first call until one may have gone out. While one whose calls were refused does,
  families that have been called are left to the voice service too.
- A household that has had no message yet is never left to the voice service when a text could go.

### Requests
- No failure ends the run, not even a wrong token, since the other service may still get through.
- A request that ends in doubt counts against the rate limit for 10 seconds more, so a failing
  service is sent less.
- `Retry-After` is obeyed for up to a day, and a 429 without one pauses that service for 5 seconds.
  Both hold for polls too, and even if the reply's body breaks off.
- Each run counts only its own requests, so two at once have to be given a share of each rate. Its
  first request waits a second, since an earlier run may have only just exited.

### The end of a run
- A run reads its record once more before it ends by itself, and before it prints its list, so that
  it misses no entry that was just taken back. It waits a second for each at most, and logs it if
  that wasn't enough. What the second reading logs comes after the list.
- The requests under way get a second to be answered, and are then cut off and in doubt. The command
  exits no sooner than 10 seconds after any request ended in doubt, even at a further SIGTERM or
  SIGHUP. A confirmation that's read after the list is logged, but doesn't change the exit code.
- The run doesn't wait for its log to be read, as by a pager or a paused terminal. Lines are kept
  until they can be written, but they hold up the list, and then the exit, for only half a second
  each. Any that are left then are dropped.

### The record
- A message that was saved isn't posted if a stop or a `Retry-After` comes in between, and counts as
  one that certainly didn't go out. One that a kill interrupted may have gone out.
- A save that takes over 2 seconds counts as failed. What couldn't be saved is kept and tried again,
  and the log says if that works. It can delay the exit by 2 seconds.
- A line that can't be read, as after a kill, is skipped, and `--status` and `--resume` say so.
  Resuming then reads every reply again.
- Correcting a number undoes the saved replies from it, and putting it back restores them. A reply
  that a corrected roster doesn't bear out is logged, and is saved in case a later one does.
- `--status` counts a message as sent even if it went to a number that has since been corrected.
- `--status`, and a resumed run with nobody left to contact, read the record again once their warnings
  are written. If an entry was taken back meanwhile, its children are listed, and it takes another
  `--resume` to contact them.

### Resuming
- A record's 18 hours run even from a message that didn't go out, or an entry that was taken back.
- With nobody left to contact, `--resume` changes nothing, and needs no service settings. Otherwise
  it's refused if it can't save that it has started, since a kill would then go unnoticed.
- A wait that has begun keeps its length, even if `--resume` is given another `--retry-wait`.
- A household that fell due while nothing ran is due from when the resumed run can begin, so the
  other channel can't take its turn for 30 seconds more.
- While a resumed run reads replies, it holds only the households that may have had a message. After
  a kill, those 15 seconds begin after the wait for the rate limits, so a retry can be held for 25.
- Time between runs is told by the machine's date. Setting that back never lengthens a wait or a
  `Retry-After` beyond its whole length, but setting it forward shortens them.

### The office
- An entry doesn't stop its household's clock. If it's taken back, the household has the wait and the
  turn that it would have had, and the other channel may take that turn as it could any other.
- What `--withdraw` prints names all of the entry's children, even one whom another confirmation
  still covers. Of two clerks who take back the same entry at once, one is refused.
- A live run logs every entry that's taken back, even one that changes nothing under its roster. It
  logs an entry only if it covers someone new, and takes both kinds in the order saved.
