# What Should This Computer Boot
This is a UDP server for schools that run one desktop system on many mismatched old computers. At each startup, a computer says what hardware it has, and the server tells it which system image to boot and with which workarounds.

A computer whose image fails twice in a row falls back to a safer one. When three or more that share a component have done that, similar computers are steered away too, and the server records why. Later, a computer can be given a trial of the image that it fell from, and so find its way back. The operator can also pin computers to an image.

Computers don't sign in, so serve only a network that you trust.

## Running it
Paste this into bash, in the project's folder. It builds the server, starts it with the sample catalog, and waits until it's listening.

    stet build
    TOKEN=$(od -An -N16 -tx1 /dev/urandom | tr -d ' ')
    ADMIN_TOKENS=me:$TOKEN tmp/main --listen 127.0.0.1:4069 --catalog catalog.json --data data --admin-port 4070 &
    SERVER=$!
    while kill -0 $SERVER && ! (: <> /dev/tcp/127.0.0.1/4070) 2> /dev/null; do sleep 0.1; done

Now play a computer that fails twice on desktop-12, falls back to desktop-11 and comes up. The comments show the replies.

    exec 3<> /dev/udp/127.0.0.1/4069
    ask() { echo "$1" >&3; head -n 1 <&3; }
    ask 'BOOT lab1-07 5f01 unknown 4096 cpu:x86-64 pci:10de:0a65'      # OFFER 5f01 desktop-12 quiet nouveau.noaccel=1
    ask 'BOOT lab1-07 c2e9 unknown 4096 cpu:x86-64 pci:10de:0a65'      # OFFER c2e9 desktop-12 quiet nouveau.noaccel=1
    ask 'BOOT lab1-07 77ab failed:c2e9 4096 cpu:x86-64 pci:10de:0a65'  # OFFER 77ab desktop-11
    ask 'UP lab1-07 77ab'                                              # NOTED 77ab

Then sign in as the operator, and see that computer's attempts.

    exec 4<> /dev/tcp/127.0.0.1/4070
    printf 'AUTH %s\nMACHINE lab1-07\n' "$TOKEN" >&4; head -n 7 <&4

To stop the server, send it SIGTERM. It answers the requests that it has received, and exits. What it has learned stays in the folder data/.

    kill $SERVER; wait $SERVER

### The warnings at the first start
Neither of these stops the server from working.
- **`DATA_THERE`.** The server found no data, and started with none. That's right the first time. From then on, start it with `DATA_THERE=1` in its environment. If the path is mistyped or the disk isn't mounted, it then refuses to start, and doesn't treat every computer as new.
- **Backups.** The server makes no backups, and says at each start that it knows of none. If its disk is lost, so is all that it has learned. [Copy the data](#copying-and-restoring-the-data) to another machine yourself. `BACKUP_SENT=none` turns the warning off. The warning also names Stet's own backup tool, which this project doesn't test.

## The catalog
[catalog.json](catalog.json) is a sample. The server takes up changes within about ten seconds, or at SIGHUP. If the new file has a mistake, it logs that and keeps the old one.
- `images` go from the most wanted to the safest. A computer needs `min_memory_mb`, every component in `requires`, and none in `incompatible`. After you mend an image or add a workaround for it, raise its `revision`, and every computer tries it afresh.
- `workarounds` add their `options` after the image's own, on computers that have the `component`. Without `images`, one applies to every image.
- `retry_after`, from 1 to 1000, is how many good startups a computer has before a trial of an image that it's failing on. Without it, only `RETRY` brings a trial.
- `pins` name computers and the image that they boot, as in `[{"image": "desktop-11", "machines": ["lab1-07", "lab1-08"]}]`. It's a mistake to name an unlisted image, a malformed id, or a computer twice. Ids are in lower case, with no `*`.

A component in the catalog may end with `*`, to match all that begin that way.

An option is printable ASCII, and may hold spaces between double quotes, as `acpi_osi="Windows 2009"` does. In the JSON file, that's `"acpi_osi=\"Windows 2009\""`. Quotes pair from the left, with no escapes. Such an option is sent exactly as written, is one option for repeats, and counts whole toward the 8,000 bytes that an image's options and all its workarounds may total. An unpaired quote, or a space outside quotes, is a mistake.

## The protocol
A datagram is one line of words, of up to 9,000 bytes. An id or a component has 1 to 64 characters from `a-z 0-9 . : _ -`.

    BOOT machine startup previous memory_mb component...
    UP machine startup

- `machine` is unique to the computer and doesn't change, like a MAC address.
- `startup` has to be new at each startup, like a random number. Repeat a request unchanged until it's answered. Ignore replies that name another startup, and further copies of one that you've had.
- `previous` is `ok:STARTUP`, `failed:STARTUP` or `unknown`.
- A computer may list up to 128 components.
- `UP` says that the desktop is running. An attempt with neither an `UP` nor an `ok` counts as a failure at the next startup. A success that's reported after a `BOOT` has listed other components is noted, but doesn't count.

| Reply | Meaning |
|-|-|
| `OFFER startup image option...` | Boot this. All of the line after the image is the kernel's options, so pass it on whole. |
| `NONE startup` | The computer meets no image's requirements. |
| `STALE startup` | This startup's first answer no longer holds, as after a change to the catalog. Ask again with a new `startup`. |
| `NOTED startup` | The `UP` was received. |
| `UNKNOWN startup` | The `UP` is for a startup that the server doesn't know. |
| `LATER startup` | The server couldn't save the request. Repeat it. |
| `ERROR part` | That part of the request is malformed. |

A computer needs a default of its own, to boot if it keeps getting `LATER` or gets no answer. Every new startup gets `LATER` while the server's disk is full or its memory is short, and so does a new computer once there are 100,000.

## How an image is chosen
A computer is *working* on an image from a success until it has failed twice in a row, and *failing* from then until its next success. That's its *standing* on the image.

A pin comes first, then a trial, and then the usual choice. The usual choice is the most wanted image that the computer can run, isn't failing on and isn't steered away from.

If there's no such image, it gets the one with the fewest failures in a row, and a tie goes to the safest. But once they've all failed twice, they take turns. One that fails a third time or more gives way to the next more wanted, and the most wanted to the safest.

### Who is steered away
An image is withdrawn for a component while at least three computers with it are failing on that image, and they outnumber the working ones. A component is *typical* of the withdrawal if at least three of those failing computers have it, and at most one lacks it. The withdrawal steers only the computers that have every typical component, so its reach changes as computers fail, recover or are forgotten. A computer that's working on the image keeps it.

Any blame is a guess. When different kinds of computer fail before any succeeds, a common part such as their processor can still be blamed, and every computer with it is then steered away. Raising the image's `revision` starts afresh.

#### Going back to an earlier revision
A computer's record of an image or a revision is dropped once that has been out of the catalog for 16 of its startups in a row. A computer whose record has gone is new to that revision. If you go back to it, the computer has no failures there, and no success to keep a withdrawal from steering it.

A success isn't dropped while that would bring a withdrawal into force. It goes at a later startup of that computer, once it wouldn't.

### Trials
A startup is *good* if it was offered an image and its success counts, however late. For each image that a computer is failing on, the server counts its good startups reported since its latest failure there. The image is *due* while that count is at least its wait. The wait is the current `retry_after`, doubled for each failed trial since the computer last succeeded on that image, up to 16 times `retry_after`.

Straight after a good startup, a computer is offered the most wanted due image that it can run, if that's wanted more than what it would get otherwise. No withdrawal stops this *trial*. It's an ordinary `OFFER`, and its result counts like any other, so one failure or silence sends the computer straight back, and a success may lift withdrawals. A computer that's only steered gets no trial, and returns once nothing steers it.

#### After an outage
Don't raise a `revision`, which loses the true findings along with the false ones. With `retry_after`, computers come back by themselves. To hurry them, or without it:
1. Wait until the network is sound and the computers have started once more. A hang only counts at the next startup, and any failure on an image ends a `RETRY` of it.
2. Send `RETRY desktop-12`, and the same for any other image that they fell from. Each computer gets its trial at the next startup that follows a good one.
3. Look at `WITHDRAWALS` after a few days. The false ones lift as computers recover, and the computers that they steered then return.

A computer that really can't run an image pays one failed startup for each trial. To spare those, name a component that only the others have.

### Pins
A pinned computer's new startup is offered its pinned image, at the current revision and with the usual options. That image may be more or less wanted than what it would get otherwise, and neither a withdrawal nor a trial of another image takes it off. The result counts like any other. The server needn't have seen the computer before, and `FORGET` leaves its pin.

A pin gives way in two cases, and the computer then gets what it would without one:
- `requirements`: it lacks the image's requirements.
- `failing`: it meets them, but the image has failed on it twice in a row, even before it was pinned. It gets a trial of that image when it's due, before any other and however little it's wanted. To bring it back sooner, use `RETRY` or `FORGET`.

Such an attempt shows `pin_skipped=IMAGE/REVISION,REASON` in `MACHINE` and `MACHINES`, even once the pin is gone. It's also logged once, as in `pin_skipped machine=lab1-07 image=desktop-11/1 reason=failing`.

## The operator's port
Each withdrawal is logged, and so is its lifting. `--admin-port` opens a TCP port on 127.0.0.1, whose first line has to be `AUTH token`. Each reply ends with a line that's `OK` or begins with `ERROR`.
- `WITHDRAWALS` lists each one's image, component and time, how many computers were then failing and working, and up to ten of those that were failing. One that's in force ends with `with=COMPONENT` for each other component that's typical now. If memory is too short for the list, it ends with `ERROR later`.
- `MACHINES` lists every computer in order of id, with its latest attempt. If the server is full, look here for ids to forget.
- `MACHINE id` shows a computer's hardware and its latest 16 attempts, with why better images were passed over. Here and in `MACHINES`, an attempt that got its image by a pin has `pinned=yes` and no reasons, and a trial has `trial=yes`. Any `pin_skipped` comes after those and the outcome, and before other reasons. Then each current revision that it's failing on has a line such as `failing image=desktop-12/1 failures=2 trial_in=3`. `trial_in` is 0 if it's due, and otherwise the good startups still needed, or `never` without `retry_after`.
- `FORGET id` erases a computer's attempts and failures, as after a repair.
- `RETRY image` makes the image's current revision due on every computer that's now failing on it, until its next failure or success there. `RETRY image component` takes only those whose latest failure there was with exactly that component. It replies and logs `retry image=desktop-12/1 machines=N`, where N includes those already due. `ERROR image` means that the image isn't listed, `ERROR component` that the component is malformed, and `ERROR later` that it couldn't be saved, or that the server can't tell whether it was. Repeating it is safe.

## Looking after the server
### Memory and disk
The server keeps all of its data in memory. Its limit is `STET_MEMORY`, as in `STET_MEMORY=512M`, or else the container's or the machine's. With a limit, it logs how much the data uses as it starts. That's about 76 MB for 30,000 computers that each have 21 components and are failing on two images.

While the disk is full, or the data takes three quarters of the limit, new startups get `LATER`. However the server started, they get their offers once there's room, with no restart. After a start on a full disk, that can take half a minute, since new startups also wait until the server has read through its records. `FORGET` makes room in memory.

**A limit can be too small to answer at all.** If the data takes over 85% of it, or it's under 32M, requests and the operator's port may get no reply, and the server may not finish starting. Restart it with a higher limit.

### Copying and restoring the data
**The server can't always tell data that was cut short from a write that a crash tore.** It may start on a bad copy with most computers missing, and only log that it removed a torn write. So check each copy yourself, and never copy the folder of a running server.

To make a copy, stop the server with SIGTERM and wait for it to exit. Then copy the whole folder to one that doesn't exist yet, and keep the checksums with the copy:

    (cd data && sha256sum *) > backup.sums
    cp -a data backup && sync
    (cd backup && sha256sum --quiet -c ../backup.sums)

To restore it, copy it to a new folder and check that:

    cp -a backup restored && sync
    (cd restored && sha256sum --quiet -c ../backup.sums)

A check prints nothing if it passes. Only then, start the server with `--data restored`. It has lost whatever came after the copy. Don't start a server on the copy itself, since that changes its files.

## What's proved and what's only tested
`stet prove --thorough` checks the proofs, and `stet test --thorough --scripts` runs the tests. The claims themselves, which have some finer points too, are in src/state/promises.stet and src/state/guarantees.stet.

### Proved
- **Offers.** A computer is never offered an image whose requirements it lacks, and a new startup gets an offer if it meets any image's. An offer has just the options of its image and of the computer's workarounds.
- **Retransmissions.** A repeated `BOOT` or `UP` changes nothing, and never gets a different image. That holds through 15 later startups, unless the computer is forgotten.
- **Falling back.** A new startup with no `ok` counts the attempt that was waiting as one failure, and no startup adds any other. Trials and pins aside, a computer gets the most wanted image that it can run, isn't failing on and isn't steered from, if there is one.
- **Steering.** An image is withdrawn for a component exactly while at least three computers with it are failing and outnumber the working ones. A computer isn't steered from it if it lacks a component that all those failing there have. Dropping old records never brings a withdrawal into force.
- **One faulty computer** can't take an image from another that can run it and has no failures on it, whatever it sends under one id. But it can tip the count if two others are already failing there.
- **Trials.** A trial only comes straight after a good startup, and is of a due image that the computer is failing on. After a failed one, there's no other until the whole wait has passed, unless the computer stops failing there or a `RETRY` names it.
- **Pins.** A pinned computer's new startup gets its image if it can run it and isn't failing on it, or if that's due after a good startup. Each of its new attempts is marked as pinned or says why not, and never both.
- **Late successes** never count for a component that the computer lacked at that startup, so long as it hasn't reused the `startup` id with other hardware.
- **No failure, standing or withdrawal** on a listed image is changed by a `RETRY`, or by offering a trial or a pinned image.

The proofs run from a parsed request to its reply and the data that it saves. They leave out requests that get `LATER`. They trust the store's tables, and suppose that the withdrawals that are loaded at a start agree with the records.

### Checked at each change
Nothing is saved if a new withdrawal doesn't name three computers that are failing with its component, or if a withdrawal's record would be erased.

### Only tested
Take everything else as only tested. That includes some of what the proved rules go by:
- **Failures.** They're kept, with the right components, and the store's indexes miss none. A success makes a computer count as working, and clears no other image's failures.
- **An `ok` for an older startup.** The waiting attempt still counts as a failure. The `ok` clears its own image's failures, unless the components have changed since.
- **When no image is trusted.** A tie goes to the safest, and every image soon gets its turn.
- **Waits.** Every good startup is counted, a success ends the doubling, and a `RETRY` reaches the right computers.
- **Pins.** The marks are shown and logged. Reloading the pins changes no failure, standing or withdrawal, and nor does a pinned offer on an image that has left the catalog.
- **The rest of the server.** That's reading and writing datagrams and the catalog, the order of options, the recorded reasons, when old records go, the operator's port and the limit on computers. It's also that answered requests survive a crash, and that reading through the records after a start ends.

The tests compare random histories with a slow model, and simulate races, disk faults and power failures. The scripts in test/ run the real build with up to 100,000 computers, kill it, and restore its data. Two of them start it short of memory and on a full disk, and are skipped where strace doesn't run.
