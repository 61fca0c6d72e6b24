# Reviews

## 2027-01-09, at a0861fb (after pins)
**No bug found.**

### What was tried, against the built server
- 131 random histories of 500 steps, compared with a new model of the rules in README.md and NOTES.md. They had pins, trials, late reports, copies, changing hardware and catalogs, `FORGET`, `RETRY` and kills. Every reply, attempt, countdown and withdrawal in force agreed.
- Odd datagrams, up to and over 9,000 bytes, and the operator's port without a token.
- Catalogs with misspelled, repeated and null keys, or bad pins. Catalogs that were cut short, removed, rewritten in place, swapped by a link, or changed during a start.
- 15 kills while 16 callers sent each request twice. All 35,321 answered startups were kept, as one attempt each.
- Writes that fail, a second server on the same data, and data that was damaged, replaced while in use or reached through a link.
- Size: 5,000 computers with 128 components each, 5,000 workarounds, and 100,000 computers with an operator who stops reading. The slowest case was 100,000 with 21 components each, all failing for the second time. That took 73 s in all, against 3 s for their first startup. With 64 requests in flight, none waited 0.2 s.

### For the owner to decide
These follow the written rules, but could hurt a user. Each was seen with the sample catalog.
1. **Two hangs put an exam computer on an image that isn't approved** (the first open question in NOTES.md). p is pinned to desktop-11, and sends two startups with no `UP`, as in an outage. Its next five good startups are on desktop-12. Without `retry_after`, so were all of the next 100. Nothing is logged, and those attempts give no reason.
2. **A new pin may do nothing, and `RETRY` of another image still reaches that computer.** p hangs four times and has a good startup on desktop-lite. It's then pinned to desktop-11, and still gets desktop-lite. After `RETRY desktop-12` it gets desktop-12, and goes on getting it.
3. **A pin that can't apply gives no sign** (the second open question). p has 2047 MB and is pinned to desktop-12. It gets desktop-11, and `MACHINE p` says nothing of the pin. Likewise, a pin for `00:1a:2b:3c:4d:5e` misses a computer that calls itself `00-1a-2b-3c-4d-5e`, and nothing lists the pins that match no known computer.
4. **A pinned computer can be locked out of a full server.** With 100,000 known, a new pinned one gets `LATER` until another is forgotten.
5. **Data that's cut short after a crash is taken for a torn write.** After 200 good startups and a kill, data/state.1 was cut to 10,000 bytes, as by a bad copy. The server started with 23 computers, and only logged that it removed 51 bytes. After a clean stop, it refuses the same cut. This is the store's behavior, and README.md says nothing about backups.

Two more were seen, which the owner has already accepted:
- Three computers with different cards fail before any succeeds. The processor is blamed, and all of 100 sound computers then get desktop-11.
- One computer that uses three ids, and hangs twice under each, gets the image withdrawn from others like it.

### What README.md called proved
- No claim says that a computer's failures are kept. In a scratch copy, an `UP` was made to erase its computer's records of every image, and all 211 claims were still proved.
- No claim says that a hang is counted when the next `BOOT` has an `ok` for an older startup. That's just what a computer sends if it only remembers its last good startup.

The program is right in both cases, which are only tested.
