# The text service and the voice service

The two have the same API, each at its own URL. Every request carries that service's token, as
`Authorization: Bearer TOKEN`. RUN is a random id that the sender makes up for each run. A run that
resumes a record has that record's RUN, and carries on from its last CURSOR. Its messages' ids have
a random part after RUN, so that none is used twice.

## Sending

    POST /runs/RUN/messages
    {"id": "RUN-1", "to": "+15555550101", "text": "Hillside School is closing…"}

The text service sends the text, and the voice service calls and reads it out. Each adds how to
confirm that very message: a code to reply with, or a key to press.

| Status | Means |
|-|-|
| 2xx | The message will be sent. |
| 429 | It won't be, as the rate limit was exceeded. `Retry-After` may say how long to wait. |
| 408 or 499 | It may or may not be sent. |
| another 4xx, or 503 with `Retry-After` | It won't be, as for a wrong token or a number that can't be reached. |
| another 5xx, or no answer | It may or may not be sent. |

## Polling

    GET /runs/RUN/events?after=CURSOR
    {"events": [{"kind": "confirmed", "message": "RUN-1", "from": "+15555550101"}],
     "cursor": "17", "more": false}

This returns a page of the run's events, oldest first, and none for a run that has sent nothing. The
first CURSOR is `0`, and each later one is the `cursor` of the page before. `more` says that further
events are waiting. Reading removes nothing, so a poll that fails can be made again.

An event of the kind `confirmed` says that someone at the number `from` confirmed that message. Any
other kind, such as `delivered`, `answered` or `voicemail`, is only a receipt. The sender skips an
event that it can't read.

## Limits

- Each service takes a set number of requests in any one second, counting sends and polls together.
- A service gets and acts on a request within 10 seconds of its being sent, or never.
- A cursor means something only to the service that gave it, so a record can't be resumed with
  different services.
- A page of events is under 16 MB, which is the most that the sender reads.
