# Reviews

## 2027-01-09, at a0861fb (after pins)
**No bug found.**

### What was tried, against the built server
- 131 random histories of 500 steps, compared with a new model of the rules in README.md and NOTES.md. They had pins, trials, late reports, copies, changing hardware and catalogs, `FORGET`, `RETRY` and kills. Every reply, attempt, countdown and withdrawal in force agreed.
- Odd datagrams, up to and over 9,000 bytes, and the operator's port without a token.
- Catalogs with misspelled, repeated and null keys, or bad pins. Catalogs that were cut short, removed, rewritten in place, swapped by a link, or changed during a start.
- 15 kills while 16 callers sent each request twice. All 35,321 answered startups were kept, as one attempt each.
- Writes that fail, a second server on the same data, and data that was damaged, replaced while in use or reached through a link.
- Size: 5,000 computers with 128 components each, 5,000 workarounds, and 100,000 computers with an operator who stops reading. The slowest case was 100,000 with 21 components each, all failing for the second time. That took 73 s in all, against 3 s for their first startup. With 64 requests in flight, none waited 0.2 s.

### For the owner to decide
These follow the written rules, but could hurt a user. Each was seen with the sample catalog.
1. **Two hangs put an exam computer on an image that isn't approved** (the first open question in NOTES.md). p is pinned to desktop-11, and sends two startups with no `UP`, as in an outage. Its next five good startups are on desktop-12. Without `retry_after`, so were all of the next 100. Nothing is logged, and those attempts give no reason.
2. **A new pin may do nothing, and `RETRY` of another image still reaches that computer.** p hangs four times and has a good startup on desktop-lite. It's then pinned to desktop-11, and still gets desktop-lite. After `RETRY desktop-12` it gets desktop-12, and goes on getting it.
3. **A pin that can't apply gives no sign** (the second open question). p has 2047 MB and is pinned to desktop-12. It gets desktop-11, and `MACHINE p` says nothing of the pin. Likewise, a pin for `00:1a:2b:3c:4d:5e` misses a computer that calls itself `00-1a-2b-3c-4d-5e`, and nothing lists the pins that match no known computer.
4. **A pinned computer can be locked out of a full server.** With 100,000 known, a new pinned one gets `LATER` until another is forgotten.
5. **Data that's cut short after a crash is taken for a torn write.** After 200 good startups and a kill, data/state.1 was cut to 10,000 bytes, as by a bad copy. The server started with 23 computers, and only logged that it removed 51 bytes. After a clean stop, it refuses the same cut. This is the store's behavior, and README.md says nothing about backups.

Two more were seen, which the owner has already accepted:
- Three computers with different cards fail before any succeeds. The processor is blamed, and all of 100 sound computers then get desktop-11.
- One computer that uses three ids, and hangs twice under each, gets the image withdrawn from others like it.

### What README.md called proved
- No claim says that a computer's failures are kept. In a scratch copy, an `UP` was made to erase its computer's records of every image, and all 211 claims were still proved.
- No claim says that a hang is counted when the next `BOOT` has an `ok` for an older startup. That's just what a computer sends if it only remembers its last good startup.

The program is right in both cases, which are only tested.

## 2027-01-09, at bc4b455 (where the review above didn't look)
**One bug found.** It needs a large server that's short of memory as it starts, or on a full disk.

### Bug: after a start that can't save, new startups may get no reply, even once there's room
**Input.** With the sample catalog, pc0 to pc29999 each send five startups, s1 to s5, with no `UP`, as in an outage. Each is `BOOT pcN sK unknown 4096 cpu:x86-64 pci:1 … pci:20`. Stop the server, and from then on run it with `STET_MEMORY=108M`, which stands for a container's limit. That's enough: after an ordinary start it uses 76 MB, and answers everything.
1. Start it on a full disk, as by `strace -D -f -o trace -e trace=pwrite64,fallocate -e inject=pwrite64,fallocate:error=ENOSPC tmp/main …`. Send `BOOT pc1 t0 unknown 512`, which gets `LATER t0`.
2. Stop it, and start it again with the disk still full. Send that `BOOT` again, and `WITHDRAWALS`.
3. Free the disk, by killing strace. Wait 45 s, and send both again.

**Right answer.** In step 2, `LATER t0` and the list of withdrawals. In step 3, `OFFER t0 desktop-lite nomodeset` and the list. By rule 2 in NOTES.md, a computer is always offered something, or gets `LATER` if its request can't be saved. README.md only has it wait "while the server's disk is full".

**What it did.** In step 2 the `BOOT` got `LATER`, but `WITHDRAWALS` had its connection reset. In step 3 the `BOOT` got no reply at all, five times over two minutes, and `WITHDRAWALS` was reset again. An `UP` got `NOTED`, so the server could save. Each try logged `task stopped: Memory`. After one more restart, with the same data and limit, the `BOOT` got its offer at once.

It was also seen in these ways:
- With 100,000 such computers, of 300 kinds, and `STET_MEMORY=420M`. At 512M it recovered by itself.
- With a sound disk. Start the 30,000 with `STET_MEMORY=96M`. New startups, of a known computer or a new one, get no reply where `LATER` is right, and `WITHDRAWALS` is reset. That ended after 10,000 were forgotten. A server that reaches a limit of 64M to 256M while it's running does answer `LATER`, and lists its withdrawals.
- In part, with no memory limit. There were 100,000 computers, each failing on all three images with 32 components, 31 of which only one other had. In step 2, `WITHDRAWALS` was stopped after 10 s of processor time, and reset. In step 3, the first reply took over 25 s, and then all was well.

### What else was tried, against the built server
- Data written by five earlier builds, from the first one on, and carried through random chains of them to today's, with kills and clean stops. In 206 reopenings, every attempt and withdrawal was shown as before. On today's build, `RETRY` counted just the failing computers.
- Memory limits from 18M to 512M, filling the server and restarting it up to six times. At 18M to 24M, with 5,000 computers, some requests got no reply even without a restart. Where I read the log, the store had stopped them.
- 5,000 computers that all send at once from their own sockets, and repeat each second. All were answered within four tries, as one attempt each.
- The operator's port, with CR LF, a `FORGET` cut short, 3,000 commands at once, 500 wrong tokens, 3,000 silent connections, an HTTP request, and the port already taken.
- Catalogs with a byte order mark, UTF-16, odd numbers and patterns, 8,000 and 8,001 bytes of options, and 500 images that all fail.
- IPv6 on the loopback address, and a log that nobody reads.

### For the owner to decide
These follow the written rules, but could hurt a user.
1. **Going back to an earlier revision can take it from every computer that it worked on.** Twenty computers with `gpu:ok` have a good startup on desktop-12/1. Three others, each with a different card, hang twice, have a good startup on desktop-11 and are switched off. Nothing is withdrawn. The revision goes to 2, and the twenty have 16 good startups, which drops their old successes but not the three's failures. desktop-12/1 is then withdrawn for `cpu:x86-64`, with `failing=3 working=2`. Back at revision 1, all twenty got desktop-11 for each of their next 30 startups, since a steered computer gets no trial.
2. **An option can't hold a space, and README.md doesn't say so.** A catalog with `acpi_osi="Windows 2009"`, a usual workaround for old laptops, is refused. Split into two options it's taken, but a repeated half is dropped. With a workaround that adds `acpi_osi="Windows` and `2012"`, the offer's options were `2009" acpi_osi="Windows 2012"`.
