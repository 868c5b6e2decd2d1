# Notes

## Open questions
- **Who answered a shared phone?** The services can only say which number confirmed. Each message
  is addressed to one guardian by name and asks nobody else to confirm it, and its confirmation is
  taken to be that guardian's. If that isn't enough, guardians need a PIN, which the roster lacks.
- **Is one confirmation enough for a child with two homes?** It's taken not to be. The child is
  listed in both households, and each of them is contacted until it confirms.
- **Should one bad roster entry hold up everyone's notice?** For now it does: a child whom nobody
  could confirm for makes the roster invalid, and nothing is sent until it's mended.
- **Can two runs use the same services at once?** It's taken that they don't. Each run counts only
  its own requests, so two at once have to be given a share of the rate each.

## Rules that must always hold
1. My child counts as confirmed only when someone authorized for that child has confirmed. A
   delivery receipt doesn't count, and nor does a stepsibling's parent.
2. The school keeps trying, by text and by voice and through each guardian who could answer, until
   every child in my household is confirmed. Then it leaves us alone.
3. My household gets one message at a time, which names all our children, and we get time to answer
   it before the next.
4. Neither service is ever sent more requests than its rate limit allows, counting retries and polls.
5. A service that stalls or fails doesn't keep the other from reaching us.
6. When the office stops the run, it's told of every child who is still unconfirmed.
