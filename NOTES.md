# Notes

## What must always hold
1. I get the picture that I asked for. My request shares a job only with requests that give every residue of every chain the same color, and have the same structure, view and size.
2. The same picture isn't queued twice, however differently we write it. A failed job is never joined.
3. A job is as urgent as the most urgent person who's still waiting for it, and a renderer gets the most urgent, and then the oldest, of the queued jobs that it can draw.
4. Nobody else's cancellation or confirmation takes away my request or my picture. Once my fetch has begun I get the whole picture, whoever confirms or cancels meanwhile.
5. A result stays in my inbox until I confirm it or withdraw, even through a crash, and it's removed once all of us have.
6. My job isn't stuck because a renderer died.
7. A renderer that hasn't said that it draws chains is never handed a figure with one.
8. Resizing changes nothing about my request but its size and perhaps its id, unless it merges two of mine. It never lowers the priority at which I'm waiting, and changes nobody else's request. A refused `RESIZE` changes nothing, and one that got `OK` survives a crash.
9. A server starts again under the same memory limit with everything that it acknowledged, and we can then fetch, confirm and cancel.
10. When the latest attempt at my unfinished job sends `FAIL`, I'm told, in words that are safe to print.

## Other rules

### Figures
- A residue's number may have a plus sign or leading zeros, which make no difference. Insertion codes, such as `52A`, are refused, and such a residue takes its number's color.
- A structure and a view are known only by their names, so a revised structure needs a new name.

### Requests
- A request joins a job at any stage, so one for a picture that's still kept goes straight to the inbox. Asking again is the way to retry a failed job.
- One cancellation or confirmation ends my request, however often I asked. A job is dropped when its last requester leaves, even during its render, and a later request starts a new job.
- Requests never expire, even those of someone who has left. To clear them, give that name a new token and cancel them.
- A request that joins a job is as old as that job, and comes just after the requests that were there first. It keeps that age when it's repeated or resized, and when its job is requeued or passed over. Two of mine that a resize merges have the older one's age. A job is as old as its oldest request, and `LIST` and `INBOX` go by the ages of my own requests. Requests that shared a job before `RESIZE` existed are equally old, and if they're resized apart, the job that was made first goes first.
- A resized request may be `rendering` or `ready` at once, if it joins a job that is. A late picture of the old size never reaches it.

### Rendering
- Priorities are strict, so urgent jobs can hold back the others for any length of time. But a job that's being rendered isn't interrupted for a more urgent one.
- A waiting renderer gets a job that it can draw as soon as one is queued or requeued, whoever else is waiting. If several can draw it, any of them may get it.
- `CHAINS` counts only for the `TAKE` that says it. A job with a chain stays queued for as long as no renderer sends that.
- The first picture to be delivered counts, even if its renderer's lease has ended. Only the latest attempt can renew or fail a job, which it can do late if nobody has taken the job since. A job whose renderers keep dying is retried until its requesters cancel it.
- A lease outlasts its connection and a restart, and goes on running while the server is down. It follows the machine's clock, so setting that forward ends it early. If the clock is set back or `--lease` is lowered, it ends at most one lease and 70 seconds later.

### Pictures
- A confirmation or cancellation takes effect at once, even during a fetch. The picture leaves the disk after its last requester has left and its last fetch has ended, unless a file is damaged.
- A slow fetch holds nobody up. Its connection is ended if the disk can't be read, if the client reads nothing for a minute, or if the server stops.

### When room is short
- When the store is full, a command that adds data gets `ERR busy`. A fetch still works, and so do `CANCEL`, `CONFIRM`, `RENEW` and `FAIL` while the store's reserve lasts. A job whose lease ends still goes back in the queue.
- The jobs' share of memory goes by an estimate that a restart doesn't change. Only a `REQUEST` or `RESIZE` that would add to them beyond that share is refused for it.
- Under a memory limit, requests that have chains or a line of over 1 KB take turns, with one at a time for each 64M. In a crowd of them, one gets `ERR busy` after waiting ten seconds, or at once if 70% of the limit is in use. Apart from that wait, every request is answered within two seconds, without holding up other clients.
- Pictures that overlap share the memory that the jobs leave, and a slow renderer keeps its share for as long as it's sending. A delivery waits up to a second for its share, and is then read and refused with `ERR busy`, or with `missing` or `finished` if it's no longer wanted.

### Connections and trust
- Members are trusted colleagues. They have no quota but their number of requests, and may see a shared job's priority, stage and age. Renderers are trusted too. Any of them can act on a job whose id it knows, and a picture's bytes aren't checked.
- Wrong tokens are only throttled from public addresses, and a token under 16 bytes only gets a warning in the log.
- A connection is closed after a minute of silence before sign-in or inside a command, and after an hour between commands. A wait in `TAKE` or `INBOX` doesn't count as silence, but a client that closes its sending side during one is taken to have hung up, and gets no reply.
