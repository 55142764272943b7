# Reviews
Bugs 1, 2, 3 and 5 have since been fixed, and so have the first two points for the owner. Bug 4 stays, and README.md says how to recover from it.

## 2027-01-07, at 6d5def6
There are two bugs, both after restarting a server whose memory is full or nearly so. Neither lost data: with a higher limit the server came back with its requests. Both need a memory limit (`STET_MEMORY` here) and more jobs than README.md advises for it, but the server had accepted every one of them. Nothing was found in `RESIZE` or in merging.

### Bug 1: a server that has filled its memory won't start again
**Input.** Start on an empty folder with `STET_MEMORY=400M`. Ten members take turns sending `REQUEST 0 m<k> front 8x6 RANGES`, for k from 0 to 1,999. RANGES is these 5,000:

    " ".join(f"{3*i}..{3*i+1}=#{i:06x}" for i in range(5000))

All get `OK`, and the store isn't yet full: the first `ERR busy` comes at about 2,260. Stop the server, and start it with the same settings.

**The right answer.** It starts, with those requests. It acknowledged them under this same limit, and NOTES.md has requests and results outlast a crash (rule 5) and members make room in a full store by canceling.

**What it did.** It ended before listening. Filled up to `ERR busy`, it exited with 101 on each of three tries, and logged `task stopped: Memory: there isn't enough memory left to copy its data (the process's limit is 400 MB, with 435 MB in use …)`. Nobody can connect to cancel anything. SIGTERM and SIGKILL give the same result.

It started with 1,800 of those requests, and the full store started at 600M. Figures of 300 ranges do it too (about 31,700 at 400M, or 9,700 at 128M). The quickest case is 5,000 ranges at 128M, which fills at about 690.

### Bug 2: when a full server does start again, members can't fetch, confirm or cancel
**Input.** Start on an empty folder with `STET_MEMORY=400M` and `--lease 20`. Every request is at `front 8x6`, for a structure of its own, with the colors of the ticket's case 6 (10,000 ranges).
1. Ann asks for three at priority 9, and a renderer delivers 1 MiB for each. She asks for a fourth at 9.
2. Other members take turns asking at priority 0 until `ERR busy`, which comes after about 1,110.
3. The renderer takes Ann's fourth with `TAKE CHAINS`.
4. Stop the server with SIGTERM, and start it with the same settings.

**The right answer.** NOTES.md says that when the store is full `CANCEL`, `CONFIRM`, `RENEW` and a fetch still work, a job whose lease ends goes back in the queue, and what's refused gets `ERR busy`. Without the restart, a store that's as full does let every request be canceled.

**What it did.** `LIST` worked, but `FETCH`, `CONFIRM`, `CANCEL`, `SHOW`, `RENEW` and `TAKE CHAINS` each had the connection reset. Ann's fourth job was still `rendering` 40 seconds later, and the log said `jobs: lease_end is stuck at row …: it ran out of memory`. Two more restarts changed nothing, so the members had no way to make room. At 600M, `CANCEL` worked again.

It's the same at 1G. At 128M the odd command gets through, though in one run all 38 members who tried to cancel were reset. The build from before `RESIZE` (7a6bfbe) does it too. A store filled with two-range figures was fine.

### For the owner to decide
These are as README.md or NOTES.md describes them, but could hurt someone.
- **A resize can lower an urgent request.** Ann has `p v 8x6` at priority 9 and `p v 9x9` at 1. Resizing the second to `8x6` leaves one request, at 1, and the reply doesn't say so. This is NOTES.md's open question.
- **A failure whose reason is refused never reaches the members.** `FAIL` with a terminal color code in its reason, or over 1,000 bytes of it, gets `ERR message` and a closed connection. A renderer that passes on its tool's error was given the same job after each lease, and the inbox stayed empty. Should the reason be cleaned and cut instead?
- **A repeated `RESIZE` gets `ERR missing`** if the first went through. A script that retries after a lost reply may conclude that its request has gone.
- **Any renderer can deliver any bytes for a job that it never took.** That result is final, and later requests for the figure get it too, until all have left.
- **A short token can be guessed.** A four-digit one took half a second from the same machine.
- **There's no going back to a build from before `RESIZE`** once a job has been joined or resized. It refuses to start, and leaves the data unharmed.

### What else was tried, on the built server
- 50,000 random commands from three members and a renderer, with kills in between, against a separate model of colors, merging, ages, priorities and resizing. Every reply, list and inbox agreed.
- Ten members resizing at once through 30 kills, and a late renewal and delivery after a resize.
- Odd sizes, numbers and text, CR LF, wrong tokens and roles, 200,000 pipelined commands, and a slow 32 MiB fetch followed by `CONFIRM`, a bad line or a half-close.
- 1,000 figures of 10,000 ranges, each requested and resized in about 20 ms at worst. Fifty costly requests at once took 1.1 s. Eight 32 MiB deliveries at once took 3.4 s, and held another member's request for 0.9 s.
- Data from two earlier builds, each saved file cut in half (the server refused to start, or lost nothing), a linked folder, two servers on one folder, and a lowered `--lease`. Twenty confirmed 32 MiB pictures left the disk within 12 seconds.

## 2027-01-07, at 014dfcc
This second review looked at pictures, memory and the disk. It found three more bugs, numbered on from the two above. None lost an acknowledged change or sent wrong bytes. Bug 3 needs a memory limit, and bugs 4 and 5 need a damaged file.

### Bug 3: with the memory that README.md advises, a large picture can't be delivered
**Input.** Start on an empty folder with `STET_MEMORY=424M`, which is README.md's 300 MB and 630 KB for each of 200 jobs. Ann sends `REQUEST 0 m<k> front 8x6 RANGES`, for k from 0 to 199. RANGES is these 5,000:

    " ".join([f"{i}:*=#f00" for i in range(1, 5000)] + ["5=#00f"])

One renderer sends `TAKE CHAINS`, and then `DELIVER id 33554432` with that many random bytes. Nothing else is going on.

**The right answer.** `OK`, and the picture in Ann's inbox. README.md allows 32 MiB, and says that this much memory is enough to save it.

**What it did.** It reset the connection on each of five tries, two seconds apart, and Ann's inbox stayed empty. A restart didn't help. At 500M the first try worked.

The advice falls further short as jobs are added. Each row has those figures, and the limit that README.md gives for them:

| Jobs | Limit | Before a restart | After one |
|-|-|-|-|
| 50 | 331M | 32 MiB works | The same |
| 100 | 362M | One 32 MiB delivery in three is reset | All three are |
| 400 | 547M | 28 MiB is reset | So is 24 MiB |
| 1,000 | 916M | 24 MiB is reset | `REQUEST` and 8 MiB get `ERR busy` |
| 2,000 | 1531M | All the requests are accepted | `CANCEL`, `TAKE CHAINS` and a 4-byte delivery are reset |

So bug 2 can also happen within README.md's advice. Deliveries that overlap fail even with only a few plain jobs. At 301M, when two renderers each sent 32 MiB at once, one was reset, and its retry worked. When four kept sending, 56 of 60 were reset. At 512M, eight at once were fine.

### Bug 4: after one damaged picture is confirmed, later pictures never leave the disk
**Input.** There's no memory limit.
1. On an empty folder, Ann asks for `p0` to `p5` at `front 8x6`, and a renderer delivers 20 MiB of random bytes for each.
2. Wait three seconds, and stop the server with SIGTERM. Find the bytes at offset 5,000,000 of `p0`'s picture in the folder's `store/*.table`, and flip one bit there. Start the server.
3. Ann confirms all six, and each gets `OK`.
4. Fifty more pictures of 20 MiB are requested, delivered and confirmed.

**The right answer.** At least the fifty undamaged pictures go. NOTES.md says that a picture leaves the disk after its last requester has left and its last fetch has ended.

**What it did.** Ann's `LIST` was empty, but the tables still took 1,121 MB after 90 seconds, and the same a minute after a restart. The log said `couldn't remove pictures: "the work panicked"` about once a second. No client is told, so the disk would go on filling, with nothing left for members to confirm. Offset 15,000,000 does it too. With no damage the tables shrank to nothing, and with bug 5's damage to the same file, to 64 MB.

### Bug 5: a picture that's damaged near its start can't be given up or made again
**Input.** Do steps 1 and 2 of bug 4, but at offset 30,000. Ann's `FETCH` of `p0` is cut off, as NOTES.md says it will be. She sends `CONFIRM` or `CANCEL` for it, so as to ask again.

**The right answer.** `OK`, and her next request starts a new job. README.md says that `CANCEL` withdraws a request at any stage, and that's her only way to get the figure drawn again.

**What it did.** Both commands had the connection reset with no reply, after a restart too, and the log had a panic with the code `damaged_row`. The job stayed in her inbox as `ready`. Bob's request for that figure joined it and was `ready` at once, with the same unreadable picture. He could cancel, since he wasn't the last to leave. A new `DELIVER` got `ERR finished`. In bugs 4 and 5 the log does name the damaged file, and says to restore it from a backup.

### For the owner to decide
- **README.md doesn't mention backups,** though the log's cure for a damaged or missing file is to restore one. With one file of pictures deleted, the server refused to start at all.
- **Kept pictures use up open files,** about one for each 32 MiB. With a hard limit of 256, deliveries got `ERR busy` after 240 such pictures, or after 82 with the listener full. After the 240, restarting and confirming some let deliveries through again. README.md gives no advice on that limit.

### What else was tried, on the built server
- Forty kills and shutdowns during deliveries and confirmations of up to 32 MiB. Every acknowledged picture came back whole, and no confirmed one came back.
- 54,000 rounds of request, delivery, fetch and confirmation from eight members at 300M, beside a waiting `INBOX` and a slow fetch of a confirmed picture. Memory stayed level, the fetch was whole, and the disk emptied afterward.
- 120 pictures of 32 MiB from eight renderers with no memory limit, which held another member's request for 1.5 s at worst. Pictures of each single byte value, and ones that look like HTTP or like the server's own journal.
- 1,000 waiting renderers and 1,000 waiting inboxes. 1,000 leases on bug 3's figures that ended while the server was down, which were all requeued within about five seconds.
- Commands pipelined ahead of a wait or of too long a line, and hanging up straight after a request or a delivery.
- Base64 and other odd tokens, malformed rosters, a folder with other files in it, and a folder removed or replaced while in use, after which writes were refused.

A disk that's really full, and a change to the machine's clock, weren't tried.
