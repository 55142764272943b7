# Reviews

## 2027-01-07, at 6d5def6
There are two bugs, both after restarting a server whose memory is full or nearly so. Neither lost data: with a higher limit the server came back with its requests. Both need a memory limit (`STET_MEMORY` here) and more jobs than README.md advises for it, but the server had accepted every one of them. Nothing was found in `RESIZE` or in merging.

### Bug 1: a server that has filled its memory won't start again
**Input.** Start on an empty folder with `STET_MEMORY=400M`. Ten members take turns sending `REQUEST 0 m<k> front 8x6 RANGES`, for k from 0 to 1,999. RANGES is these 5,000:

    " ".join(f"{3*i}..{3*i+1}=#{i:06x}" for i in range(5000))

All get `OK`, and the store isn't yet full: the first `ERR busy` comes at about 2,260. Stop the server, and start it with the same settings.

**The right answer.** It starts, with those requests. It acknowledged them under this same limit, and NOTES.md has requests and results outlast a crash (rule 5) and members make room in a full store by canceling.

**What it did.** It ended before listening. Filled up to `ERR busy`, it exited with 101 on each of three tries, and logged `task stopped: Memory: there isn't enough memory left to copy its data (the process's limit is 400 MB, with 435 MB in use …)`. Nobody can connect to cancel anything. SIGTERM and SIGKILL give the same result.

It started with 1,800 of those requests, and the full store started at 600M. Figures of 300 ranges do it too (about 31,700 at 400M, or 9,700 at 128M). The quickest case is 5,000 ranges at 128M, which fills at about 690.

### Bug 2: when a full server does start again, members can't fetch, confirm or cancel
**Input.** Start on an empty folder with `STET_MEMORY=400M` and `--lease 20`. Every request is at `front 8x6`, for a structure of its own, with the colors of the ticket's case 6 (10,000 ranges).
1. Ann asks for three at priority 9, and a renderer delivers 1 MiB for each. She asks for a fourth at 9.
2. Other members take turns asking at priority 0 until `ERR busy`, which comes after about 1,110.
3. The renderer takes Ann's fourth with `TAKE CHAINS`.
4. Stop the server with SIGTERM, and start it with the same settings.

**The right answer.** NOTES.md says that when the store is full `CANCEL`, `CONFIRM`, `RENEW` and a fetch still work, a job whose lease ends goes back in the queue, and what's refused gets `ERR busy`. Without the restart, a store that's as full does let every request be canceled.

**What it did.** `LIST` worked, but `FETCH`, `CONFIRM`, `CANCEL`, `SHOW`, `RENEW` and `TAKE CHAINS` each had the connection reset. Ann's fourth job was still `rendering` 40 seconds later, and the log said `jobs: lease_end is stuck at row …: it ran out of memory`. Two more restarts changed nothing, so the members had no way to make room. At 600M, `CANCEL` worked again.

It's the same at 1G. At 128M the odd command gets through, though in one run all 38 members who tried to cancel were reset. The build from before `RESIZE` (7a6bfbe) does it too. A store filled with two-range figures was fine.

### For the owner to decide
These are as README.md or NOTES.md describes them, but could hurt someone.
- **A resize can lower an urgent request.** Ann has `p v 8x6` at priority 9 and `p v 9x9` at 1. Resizing the second to `8x6` leaves one request, at 1, and the reply doesn't say so. This is NOTES.md's open question.
- **A failure whose reason is refused never reaches the members.** `FAIL` with a terminal color code in its reason, or over 1,000 bytes of it, gets `ERR message` and a closed connection. A renderer that passes on its tool's error was given the same job after each lease, and the inbox stayed empty. Should the reason be cleaned and cut instead?
- **A repeated `RESIZE` gets `ERR missing`** if the first went through. A script that retries after a lost reply may conclude that its request has gone.
- **Any renderer can deliver any bytes for a job that it never took.** That result is final, and later requests for the figure get it too, until all have left.
- **A short token can be guessed.** A four-digit one took half a second from the same machine.
- **There's no going back to a build from before `RESIZE`** once a job has been joined or resized. It refuses to start, and leaves the data unharmed.

### What else was tried, on the built server
- 50,000 random commands from three members and a renderer, with kills in between, against a separate model of colors, merging, ages, priorities and resizing. Every reply, list and inbox agreed.
- Ten members resizing at once through 30 kills, and a late renewal and delivery after a resize.
- Odd sizes, numbers and text, CR LF, wrong tokens and roles, 200,000 pipelined commands, and a slow 32 MiB fetch followed by `CONFIRM`, a bad line or a half-close.
- 1,000 figures of 10,000 ranges, each requested and resized in about 20 ms at worst. Fifty costly requests at once took 1.1 s. Eight 32 MiB deliveries at once took 3.4 s, and held another member's request for 0.9 s.
- Data from two earlier builds, each saved file cut in half (the server refused to start, or lost nothing), a linked folder, two servers on one folder, and a lowered `--lease`. Twenty confirmed 32 MiB pictures left the disk within 12 seconds.
