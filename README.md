# What Should This Computer Boot
A UDP server that tells each school computer which system image to boot, and with which workarounds. A computer whose image fails twice in a row falls back to a safer one. When three or more that share a component have done that, similar computers are steered away too, and the server records why. Later, a computer can be given a trial of the image that it fell from, and so find its way back. The operator can also pin computers to an image.

Computers don't sign in, so serve only a network that you trust.

## Running it
    stet build
    export TOKEN=$(od -An -N16 -tx1 /dev/urandom | tr -d ' ')
    ADMIN_TOKENS=me:$TOKEN tmp/main --listen 127.0.0.1:4069 --catalog catalog.json --data data --admin-port 4070 &

Then play a computer, in bash:

    exec 3<> /dev/udp/127.0.0.1/4069
    ask() { echo "$1" >&3; head -n 1 <&3; }
    ask 'BOOT lab1-07 5f01 unknown 4096 cpu:x86-64 pci:10de:0a65'      # OFFER 5f01 desktop-12 quiet nouveau.noaccel=1
    ask 'BOOT lab1-07 c2e9 unknown 4096 cpu:x86-64 pci:10de:0a65'      # OFFER c2e9 desktop-12 quiet nouveau.noaccel=1
    ask 'BOOT lab1-07 77ab failed:c2e9 4096 cpu:x86-64 pci:10de:0a65'  # OFFER 77ab desktop-11
    ask 'UP lab1-07 77ab'                                              # NOTED 77ab

### Memory and disk
The server keeps all of its data in memory. Its limit is `STET_MEMORY`, as in `STET_MEMORY=512M`, or else the container's or the machine's. With a limit, it logs how much the data uses as it starts. That's about 76 MB for 30,000 computers that each have 21 components and are failing on two images.

While the disk is full, or the data takes three quarters of the limit, new startups get `LATER`. However the server started, they get their offers once there's room, with no restart. After a start on a full disk, that can take half a minute. `FORGET` makes room in memory.

**A limit can be too small to answer at all.** If the data takes over 85% of it, or it's under 32M, requests and the operator's port may get no reply, and the server may not finish starting. Restart it with a higher limit.

### Copying and restoring the data
**The server can't always tell data that was cut short from a write that a crash tore.** It may start on a bad copy with most computers missing, and only log that it removed a torn write. So check each copy yourself, and never copy the folder of a running server.

To make a copy, stop the server with SIGTERM and wait for it to exit. Then copy the whole folder to one that doesn't exist yet, and keep the checksums with the copy:

    (cd data && sha256sum *) > backup.sums
    cp -a data backup && sync
    (cd backup && sha256sum --quiet -c ../backup.sums)

To restore it, copy it to a new folder and check that:

    cp -a backup restored && sync
    (cd restored && sha256sum --quiet -c ../backup.sums)

A check prints nothing if it passes. Only then, start the server with `--data restored`. It has lost whatever came after the copy. Don't start a server on the copy itself, since that changes its files.

## The catalog
[catalog.json](catalog.json) is a sample. The server takes up changes within about ten seconds, or at SIGHUP. If the new file has a mistake, it logs that and keeps the old one.
- `images` go from the most wanted to the safest. A computer needs `min_memory_mb`, every component in `requires`, and none in `incompatible`. After you mend an image or add a workaround for it, raise its `revision`, and every computer tries it afresh.
- `workarounds` add their `options` after the image's own, on computers that have the `component`. Without `images`, one applies to every image.
- `retry_after`, from 1 to 1000, is how many good startups a computer has before a trial of an image that it's failing on. Without it, only `RETRY` brings a trial.
- `pins` name computers and the image that they boot, as in `[{"image": "desktop-11", "machines": ["lab1-07", "lab1-08"]}]`. It's a mistake to name an unlisted image, a malformed id, or a computer twice. Ids are in lower case, with no `*`.

A component in the catalog may end with `*`, to match all that begin that way.

An option is printable ASCII, and may hold spaces between double quotes, as `acpi_osi="Windows 2009"` does. In the JSON file, that's `"acpi_osi=\"Windows 2009\""`. Quotes pair from the left, with no escapes. Such an option is sent exactly as written, is one option for repeats, and counts whole toward the 8,000 bytes that an image's options and all its workarounds may total. An unpaired quote, or a space outside quotes, is a mistake.

## The protocol
A datagram is one line of words, of up to 9,000 bytes. An id or a component has 1 to 64 characters from `a-z 0-9 . : _ -`.

    BOOT machine startup previous memory_mb component...
    UP machine startup

- `machine` is unique to the computer and doesn't change, like a MAC address.
- `startup` has to be new at each startup, like a random number. Repeat a request unchanged until it's answered. Ignore replies that name another startup, and further copies of one that you've had.
- `previous` is `ok:STARTUP`, `failed:STARTUP` or `unknown`.
- A computer may list up to 128 components.
- `UP` says that the desktop is running. An attempt with neither an `UP` nor an `ok` counts as a failure at the next startup. A success that's reported after a `BOOT` has listed other components is noted, but doesn't count.

| Reply | Meaning |
|-|-|
| `OFFER startup image option...` | Boot this. All of the line after the image is the kernel's options, so pass it on whole. |
| `NONE startup` | The computer meets no image's requirements. |
| `STALE startup` | This startup's first answer no longer holds, as after a change to the catalog. Ask again with a new `startup`. |
| `NOTED startup` | The `UP` was received. |
| `UNKNOWN startup` | The `UP` is for a startup that the server doesn't know. |
| `LATER startup` | The server couldn't save the request. Repeat it. |
| `ERROR part` | That part of the request is malformed. |

A computer needs a default of its own, to boot if it keeps getting `LATER` or gets no answer. Every new startup gets `LATER` while the server's disk is full or its memory is short, and so does a new computer once there are 100,000.

## Who is steered away
An image is withdrawn for a component while at least three computers with it are failing on that image, and they outnumber the working ones. A component is *typical* of the withdrawal if at least three of those failing computers have it, and at most one lacks it. The withdrawal steers only the computers that have every typical component, so its reach changes as computers fail, recover or are forgotten. A computer that's working on the image keeps it.

Any blame is a guess. When different kinds of computer fail before any succeeds, a common part such as their processor can still be blamed, and every computer with it is then steered away. Raising the image's `revision` starts afresh.

### Going back to an earlier revision
A computer's record of an image or a revision is dropped once that has been out of the catalog for 16 of its startups in a row. A computer whose record has gone is new to that revision. If you go back to it, the computer has no failures there, and no success to keep a withdrawal from steering it.

A success isn't dropped while that would bring a withdrawal into force. It goes at a later startup of that computer, once it wouldn't.

## Trials
A startup is *good* if it was offered an image and its success counts, however late. For each image that a computer is failing on, the server counts its good startups reported since its latest failure there. The image is *due* while that count is at least its wait. The wait is the current `retry_after`, doubled for each failed trial since the computer last succeeded on that image, up to 16 times `retry_after`.

Straight after a good startup, a computer is offered the most wanted due image that it can run, if that's wanted more than what it would get otherwise. No withdrawal stops this *trial*. It's an ordinary `OFFER`, and its result counts like any other, so one failure or silence sends the computer straight back, and a success may lift withdrawals. A computer that's only steered gets no trial, and returns once nothing steers it.

### After an outage
Don't raise a `revision`, which loses the true findings along with the false ones. With `retry_after`, computers come back by themselves. To hurry them, or without it:
1. Wait until the network is sound and the computers have started once more. A hang only counts at the next startup, and any failure on an image ends a `RETRY` of it.
2. Send `RETRY desktop-12`, and the same for any other image that they fell from. Each computer gets its trial at the next startup that follows a good one.
3. Look at `WITHDRAWALS` after a few days. The false ones lift as computers recover, and the computers that they steered then return.

A computer that really can't run an image pays one failed startup for each trial. To spare those, name a component that only the others have.

## Pins
A pinned computer's new startup is offered its pinned image, at the current revision and with the usual options. That image may be more or less wanted than what it would get otherwise, and neither a withdrawal nor a trial of another image takes it off. The result counts like any other. The server needn't have seen the computer before, and `FORGET` leaves its pin.

A pin gives way in two cases, and the computer then gets what it would without one:
- `requirements`: it lacks the image's requirements.
- `failing`: it meets them, but the image has failed on it twice in a row, even before it was pinned. It gets a trial of that image when it's due, before any other and however little it's wanted. To bring it back sooner, use `RETRY` or `FORGET`.

Such an attempt shows `pin_skipped=IMAGE/REVISION,REASON` in `MACHINE` and `MACHINES`, even once the pin is gone. It's also logged once, as in `pin_skipped machine=lab1-07 image=desktop-11/1 reason=failing`.

## Finding out why
Each withdrawal is logged, and so is its lifting. `--admin-port` opens a TCP port on 127.0.0.1, whose first line has to be `AUTH token`. Each reply ends with a line that's `OK` or begins with `ERROR`.
- `WITHDRAWALS` lists each one's image, component and time, how many computers were then failing and working, and up to ten of those that were failing. One that's in force ends with `with=COMPONENT` for each other component that's typical now. If memory is too short for the list, it ends with `ERROR later`.
- `MACHINES` lists every computer in order of id, with its latest attempt. If the server is full, look here for ids to forget.
- `MACHINE id` shows a computer's hardware and its latest 16 attempts, with why better images were passed over. Here and in `MACHINES`, an attempt that got its image by a pin has `pinned=yes` and no reasons, and a trial has `trial=yes`. Any `pin_skipped` comes after those and the outcome, and before other reasons. Then each current revision that it's failing on has a line such as `failing image=desktop-12/1 failures=2 trial_in=3`. `trial_in` is 0 if it's due, and otherwise the good startups still needed, or `never` without `retry_after`.
- `FORGET id` erases a computer's attempts and failures, as after a repair.
- `RETRY image` makes the image's current revision due on every computer that's now failing on it, until its next failure or success there. `RETRY image component` takes only those whose latest failure there was with exactly that component. It replies and logs `retry image=desktop-12/1 machines=N`, where N includes those already due. `ERROR image` means that the image isn't listed, `ERROR component` that the component is malformed, and `ERROR later` that it couldn't be saved, or that the server can't tell whether it was. Repeating it is safe.

For example:

    exec 4<> /dev/tcp/127.0.0.1/4070
    printf 'AUTH %s\nMACHINE lab1-07\n' "$TOKEN" >&4; head -n 7 <&4

## What's proved
These are about the code that decides, from a parsed request to its reply and the data that it saves. They leave out a request that can't be saved or is stopped, and a new startup that comes before the server has read through its records after a start. Those get `LATER`. It's proved that only a new startup has to wait for that reading, and that it then changes nothing. src/state/guarantees.stet has the claims about whole histories.

The rules on falling back, steering, trials and pins go by each computer's saved failures. It's only tested that those are kept, and that a success on one image doesn't clear the failures on another.

**Offers**
- A computer is never offered an image whose stated requirements it lacks.
- A new startup is always offered an image, if the computer meets the requirements of any.
- An offer has the image's options and those of the computer's workarounds, and no others. Their order is only tested.

**Retransmissions**
- A startup is remembered through 15 later ones, unless the operator forgets the computer. Until then, a repeated `BOOT` or `UP` changes nothing.
- Such a `BOOT` never gets a different image. It gets the same one for as long as that revision is listed and the computer can run it.

**Falling back and steering**
- A new startup counts the attempt that was still waiting for its result as one failure, unless it has an `ok` for that attempt. It never adds any other failure. When its `ok` is for an older startup, counting the failure is only tested, and so is what that `ok` clears.
- An `ok` for the waiting attempt clears that image's failures on the computer. So does an `UP` that's an attempt's first report, unless the components have changed since.
- Trials and pins aside, a computer is offered the most wanted image that it can run, hasn't failed on twice in a row, and isn't steered from. If there's none, it gets one that has failed least, until all have failed twice and they start to take turns. That a tie goes to the safest is only tested.
- A computer isn't steered from an image if it lacks a component that all the computers failing on that image have.
- A third failure in a row, or any after it, brings a different image, if the computer can run another. That every image soon gets its turn is only tested.
- After any history of requests, `FORGET`s and `RETRY`s, an image is withdrawn for a component exactly if at least three computers with it are failing, and they outnumber the working ones. Three things behind those counts are only tested: that the store's indexes miss no computer, that a failure is recorded with the right components, and that a success makes a computer count as working.
- Dropping old records never brings a withdrawal into force. That they're dropped otherwise is only tested.

**Trials**
- A computer only gets a trial if its latest attempt was offered an image and succeeded, and only of an image that it's itself failing on and that's due by the saved counts.
- After such an attempt, it's offered the most wanted due image that it can run, a more wanted one or its pinned one.
- A trial only passes over more wanted images that the computer can't run, is failing on or is steered from. A trial of its pinned image may pass over any.
- After a failed trial, it gets no other of that image until it has had the whole wait in good startups. That holds for as long as it's failing there and no `RETRY` names that revision. Each remembered startup counts at most once, however often it's reported.
- `RETRY` changes no attempt, failure or withdrawal, and no computer's *standing* as working or failing.
- Offering a trial changes no failure, standing or withdrawal on a listed image. An `ok` in the same `BOOT` still counts for its own image.
- That every good startup is counted, that a success ends the doubling, and which computers a `RETRY` reaches are only tested.

**Pins**
- A pinned computer's new startup gets its pinned image, if it can run it and hasn't failed on it twice in a row. After two such failures, it gets it again once that image is due, straight after a good startup.
- A new attempt is marked as pinned exactly if it's on the computer's pinned image, and then has no reasons.
- Any other new attempt of a pinned computer records the pinned revision and why it was skipped. That's `requirements` exactly if the computer lacks them, and `failing` only if the image has failed on it twice in a row. No attempt has both marks, and an unpinned computer's new one has neither. Showing and logging them are only tested.
- Where a rule above makes an exception for pins, that's only for offering a computer its own pinned image. So none applies to a computer that no pin names.
- Offering a pinned image changes no failure, standing or withdrawal, though its result later counts like any other. That's proved of listed images, and only tested of those that have left the catalog.
- It's only tested that the reload which adds or removes a pin changes none of those either.

**Late successes**
- However late an `UP` or an `ok` comes, it never makes a computer count as working with a component that it didn't have at that startup.
- If the computer now has other components than it had then, the `UP` changes no failure, standing or withdrawal. The same is only tested of an `ok`.
- Both suppose that the computer hasn't sent that `startup` id with other hardware.

**One faulty computer**
- No change to the saved data leaves a withdrawal in force unless at least three different computers with its component are failing on that image. That covers requests, `FORGET`, dropping old records, and any change that's added later.
- A request or a `FORGET` never changes another computer's attempts or failures.
- So nothing that one computer sends under one id, however often, takes an image from a computer that can run it and has no failures on it. That holds while at most one other computer is failing on the image. If two or more others are, it can tip the count.

The proofs take the store's word for how its tables work. The claims on withdrawals are proved of a new server and kept by each change, and aren't checked of the data that's loaded at a start. Typical components are found from bit sets in memory, which are proved to agree with the saved records, whatever changes while they're being filled after a start. Until then `WITHDRAWALS` reads the records themselves, which is proved to find the same components. That the filling ends is only tested.

## What's checked as it runs
Before a change is saved, each new withdrawal has to name at least three computers whose own records show them failing with its component, and no withdrawal's record may be erased.

## What's only tested
Everything else is only tested. That includes reading and writing datagrams and the catalog, the recorded reasons, how long records are kept, the operator's port, the limit on computers, and that answered requests survive a crash.
- Random histories compare each reply, and all that the operator is shown, with a slow model. They have changing catalogs and hardware, late reports and copies, trials, pins, `FORGET` and `RETRY`. They also run through the whole server, with power failures.
- Simulations run the server through races and disk faults.
- Scripts run the real build. One boots 5,000 computers, one times a district's startup while 5,000 are failing, one times it with 5,000 and 100,000 pins, one fills it to its limit of 100,000 and lists them, and one sends `RETRY` while 100,000 are failing. Each of those kills it along the way. Two more start it short of memory and on a full disk, and are skipped where strace doesn't run. Another copies and restores the data.
