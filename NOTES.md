# Notes

## Open questions about the spec
- **Do ranges need chains?** The spec speaks only of numbered ranges, so a building block (a residue) is one whole number. A lab with several chains has to agree on a numbering with its renderers.
- **What is a view?** It's taken as a word that the renderers understand. Two views are the same only if they're spelled the same, since a missed merge costs a render and a wrong one gives somebody the wrong picture.
- **Can a structure change under its name?** It's assumed not to. A request for a picture that's still kept gets that picture, so a revised model needs a new name.
- **What about the requests of somebody who has left the lab?** They never expire, since the spec keeps a result until all have confirmed or withdrawn. To clear them, give that name a new token and cancel them.
- **Should one member be limited in what they take up?** Only their number of requests is, since members are trusted. But 1,000 of the largest figures take about 270 MB, and once memory is full nobody can add a request, nor a renderer a large picture, until somebody cancels. One member can also hold every connection, which keeps renderers out. The alternative is a quota of ranges and of connections for each member.
- **May members learn about each other's requests?** They can. Whoever joins a job sees its priority and stage, and its id shows when it was first asked for. The alternative is to give each request an id of its own, though a picture that's ready at once would still tell.

## What must always hold
1. I get the picture that I asked for. My request shares a job only with requests that give every residue the same color, and have the same structure, view and size.
2. The same picture isn't queued twice, however differently we write it.
3. A job is as urgent as the most urgent person who's still waiting for it, and renderers get the most urgent job first.
4. Nobody else's cancellation or confirmation takes away my request or my picture.
5. A result stays in my inbox until I confirm it or withdraw, even through a crash, and it's removed once all of us have.
6. My job isn't stuck because a renderer died.

## Other rules
- A request joins a job at any stage, so one for a picture that's still kept goes straight to the inbox. It never joins a failed job, so asking again is the way to retry.
- A member has one request for a job, however often they ask, and one cancellation or confirmation ends it.
- Among equally urgent jobs the oldest goes first, and one that's requeued keeps its age. Priorities are strict, so urgent jobs can hold back the others for any length of time.
- A job that's being rendered isn't interrupted for a more urgent one.
- A job is dropped when its last requester leaves, even during its render. A later request starts a new job.
- The first picture to be delivered counts, even if its renderer's lease has ended. Only the latest attempt can renew or fail a job, which it can do late if nobody has taken the job since.
- A job whose renderers keep dying is retried until its requesters cancel it.
- A lease outlasts its connection and a restart, and goes on running while the server is down. It follows the machine's clock, so setting that forward ends it early. If the clock is set back or `--lease` is lowered, it ends at most one lease and 70 seconds later.
- When the store is full, a command that adds data gets `ERR busy`. `CANCEL`, `CONFIRM` and `RENEW` still work while its reserve lasts, and a job whose lease ends still goes back in the queue.
- A fetch is cut off, by ending its connection, if that same member confirms or cancels the job meanwhile, or if the disk can't be read. Nobody else's command affects it, and it works when the store is full.
- A residue's number may have a plus sign or leading zeros, which make no difference.
- Renderers are trusted. Any of them can act on a job whose id it knows, and a picture's bytes aren't checked.
- Someone else's job gets `ERR missing`, like one that doesn't exist.
- A client that closes its sending side during a wait in `TAKE` or `INBOX` is taken to have hung up, and gets no reply.
- Wrong tokens are only throttled from public addresses, and a token under 16 bytes only gets a warning in the log. So tokens have to be random.
- A connection is closed after a minute of silence before sign-in or inside a command, and after an hour between commands. A wait in `TAKE` or `INBOX` doesn't count as silence.
