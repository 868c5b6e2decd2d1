# Notes

## Open questions
- **Who answered a shared phone?** The services can only say which number confirmed. Each message
  is addressed to one guardian by name and asks nobody else to confirm it, and its confirmation is
  taken to be that guardian's. If that isn't enough, guardians need a PIN, which the roster lacks.
- **Is one confirmation enough for a child with two homes?** It's taken not to be. The child is
  listed in both households, and each of them is contacted until it confirms.
- **Should one bad roster entry hold up everyone's notice?** For now it does: a child whom nobody
  could confirm for makes the roster invalid, and nothing is sent until it's mended.
- **Can two runs use the same services at once?** It's taken that they don't. Each run counts only
  its own requests, so two at once have to be given a share of the rate each.
- **Should a restart wait 11 seconds?** It waits one, so that no notice is held up. But if a service
  is slow, a stopped run's last requests can arrive with the new run's first, at up to twice the
  limit. A restart also forgets any `Retry-After`.
- **Should a stop poll once more?** It doesn't, so the list comes at once. It can then have children
  whose guardians confirmed in the last few seconds, or longer ago if polls are failing or behind.
- **Should the list also be saved to a file?** It's only printed. So it's lost if the window is
  closed, or if Ctrl-C also ends the reader of both streams, as with `2>&1 | tee log`.
- **What if a service's page of events isn't JSON, or is too large?** The failure is logged and the
  page is asked for again, since there's no cursor to go on from. Until the service mends it, no later
  confirmation on that channel is heard, and those families go on being contacted.

## Rules that must always hold
1. My child counts as confirmed only when someone authorized for that child has confirmed. A
   delivery receipt doesn't count, and nor does a stepsibling's parent.
2. The school keeps trying, by text and by voice and through each guardian who could answer, until
   every child in my household is confirmed. Then it leaves us alone.
3. My household gets one message at a time, which names all our children, and we get time to answer
   it before the next.
4. Neither service is ever sent more requests than its rate limit allows, counting retries and polls.
5. A service that stalls or fails doesn't keep the other from reaching us.
6. When the office stops the run, it's told of every child who is still unconfirmed.

## Other rules
- A confirmation counts only from the number that its message went to. One from any other number is
  ignored and isn't logged, even another guardian's.
- A confirmation of any message of this run counts, however late. One of an earlier run's doesn't.
- An event that can't be read is logged and skipped, and confirms nobody. So is a confirmation that
  lacks its message or its number. The rest of its page counts.
- Nothing is saved, so a run that's started again contacts everyone again.
- A guardian of children in two households gets a message for each, and confirms each separately.
- Guardians are tried in the roster's order, with everyone's first number before anyone's second.
- When there's a line, the households that a channel has tried least go first, and among them those
  that have had the fewest messages. One that certainly didn't go out isn't counted as had.
- A message that may have gone out, as after a timeout or a 500, is followed by the whole retry
  wait. One that certainly didn't is followed by the other channel after 10 seconds, or at once if
  it was that channel's turn anyway.
- No failure ends the run, not even a wrong token, since the other service may still get through.
- Each service is polled about every 5 seconds, a page at a time. A household is retried until its
  confirmation has been read.
- A poll that fails is made again 5 seconds after any wait that it brought, so messages go out between.
- A request may take 10 seconds. One that ends in doubt counts against the rate limit for 10 more,
  so a failing service is sent less. `Retry-After` is obeyed for up to a day, and a 429 without one
  pauses that service for 5 seconds. Both hold for polls too, and even if the reply's body breaks off.
- The first request waits a second, so that a quick restart stays within the limits unless the
  service is slow.
- The run doesn't wait for its log to be read, as by a pager or a paused terminal. Lines are kept
  until they can be written, and those still waiting half a second after the run ends are dropped.
- A roster is refused if it's empty, has an unknown or repeated field, repeats a household's id or
  the name of a guardian or of a child within a household, or has a household with no children.
