# What Should This Computer Boot
A UDP server that tells each school computer which system image to boot, and with which workarounds. A computer whose image fails twice in a row falls back to a safer one. When three or more that share a component have done that, similar computers are steered away too, and the server records why.

Computers don't sign in, so serve only a network that you trust.

## Running it
    stet build
    export TOKEN=$(od -An -N16 -tx1 /dev/urandom | tr -d ' ')
    ADMIN_TOKENS=me:$TOKEN tmp/main --listen 127.0.0.1:4069 --catalog catalog.json --data data --admin-port 4070 &

Then play a computer, in bash:

    exec 3<> /dev/udp/127.0.0.1/4069
    ask() { echo "$1" >&3; head -n 1 <&3; }
    ask 'BOOT lab1-07 5f01 unknown 4096 cpu:x86-64 pci:10de:0a65'      # OFFER 5f01 desktop-12 quiet nouveau.noaccel=1
    ask 'BOOT lab1-07 c2e9 unknown 4096 cpu:x86-64 pci:10de:0a65'      # OFFER c2e9 desktop-12 quiet nouveau.noaccel=1
    ask 'BOOT lab1-07 77ab failed:c2e9 4096 cpu:x86-64 pci:10de:0a65'  # OFFER 77ab desktop-11
    ask 'UP lab1-07 77ab'                                              # NOTED 77ab

## The catalog
[catalog.json](catalog.json) is a sample. The server takes up changes within about ten seconds, or at SIGHUP. If the new file has a mistake, it logs that and keeps the old one.
- `images` go from the most wanted to the safest. A computer needs `min_memory_mb`, every component in `requires`, and none in `incompatible`. After you mend an image or add a workaround for it, raise its `revision`, and every computer tries it afresh.
- `workarounds` add their `options` after the image's own, on computers that have the `component`. Without `images`, one applies to every image.

A component in the catalog may end with `*`, to match all that begin that way.

## The protocol
A datagram is one line of words, of up to 9,000 bytes. An id or a component has 1 to 64 characters from `a-z 0-9 . : _ -`.

    BOOT machine startup previous memory_mb component...
    UP machine startup

- `machine` is unique to the computer and doesn't change, like a MAC address.
- `startup` has to be new at each startup, like a random number. Repeat a request unchanged until it's answered. Ignore replies that name another startup, and further copies of one that you've had.
- `previous` is `ok:STARTUP`, `failed:STARTUP` or `unknown`.
- A computer may list up to 128 components.
- `UP` says that the desktop is running. An attempt with neither an `UP` nor an `ok` counts as a failure at the next startup. A success that's reported after a `BOOT` has listed other components is noted, but doesn't count.

| Reply | Meaning |
|-|-|
| `OFFER startup image option...` | Boot this. |
| `NONE startup` | The computer meets no image's requirements. |
| `STALE startup` | This startup's first answer no longer holds, as after a change to the catalog. Ask again with a new `startup`. |
| `NOTED startup` | The `UP` was received. |
| `UNKNOWN startup` | The `UP` is for a startup that the server doesn't know. |
| `LATER startup` | The server couldn't save the request. Repeat it. |
| `ERROR part` | That part of the request is malformed. |

A computer needs a default of its own, to boot if it keeps getting `LATER` or gets no answer. Every new startup gets `LATER` while the server's disk is full, and so does a new computer once there are 100,000.

## Who is steered away
An image is withdrawn for a component while at least three computers with it are failing on that image, and they outnumber the working ones. A component is *typical* of the withdrawal if at least three of those failing computers have it, and at most one lacks it. The withdrawal steers only the computers that have every typical component, so its reach changes as computers fail, recover or are forgotten. A computer that's working on the image keeps it.

Any blame is a guess. When different kinds of computer fail before any succeeds, a common part such as their processor can still be blamed, and every computer with it is then steered away. Raising the image's `revision` starts afresh.

## Finding out why
Each withdrawal is logged, and so is its lifting. `--admin-port` opens a TCP port on 127.0.0.1, whose first line has to be `AUTH token`. Each reply ends with a line that's `OK` or begins with `ERROR`.
- `WITHDRAWALS` lists each one's image, component and time, how many computers were then failing and working, and up to ten of those that were failing. One that's in force ends with `with=COMPONENT` for each other component that's typical now.
- `MACHINES` lists every computer in order of id, with its latest attempt. If the server is full, look here for ids to forget.
- `MACHINE id` shows a computer's hardware and its latest 16 attempts, with why better images were passed over.
- `FORGET id` erases a computer's attempts and failures, as after a repair.

For example:

    exec 4<> /dev/tcp/127.0.0.1/4070
    printf 'AUTH %s\nMACHINE lab1-07\n' "$TOKEN" >&4; head -n 6 <&4

## What's proved
These are about the code that decides, from a parsed request to its reply and the data that it saves. src/guarantees.stet has the claims about whole histories.

**Offers**
- A computer is never offered an image whose stated requirements it lacks.
- A new startup is always offered an image, if the computer meets the requirements of any.
- An offer has the image's options and those of the computer's workarounds, and no others. Their order is only tested.

**Retransmissions**
- A startup is remembered through 15 later ones, unless the operator forgets the computer. Until then, a repeated `BOOT` or `UP` changes nothing.
- Such a `BOOT` never gets a different image, and gets the same one if the catalog and the hardware haven't changed.

**Falling back and steering**
- A new startup adds at most one failure, for the attempt that was still waiting for its result. It always adds that one, unless it reports a success. An `ok` for that attempt clears the image's failures on the computer, and so does an `UP` that's an attempt's first report, unless the components have changed since. The rest of what a late `ok` does is only tested.
- Of the images that a computer can run, it's offered the first that, by the saved records, hasn't failed on it twice in a row and has no withdrawal that steers it. If there's none, it gets one that has failed least, until all have failed twice and they start to take turns. That a tie goes to the safest is only tested.
- A computer that lacks a component which all of an image's failing computers have is offered that image or a more wanted one, if it can run it and hasn't failed on it twice in a row itself.
- A third failure in a row, or any after it, brings a different image, if the computer can run another. That every image soon gets its turn is only tested.
- After any history of requests and `FORGET`s, an image is withdrawn for a component exactly if at least three computers with it are failing, and they outnumber the working ones. Those two counts come from the store's indexes. What's given to the indexes is proved, but that they count every such record is only tested. So is which components a failure is recorded with, and that a success makes a computer count as working.

**Late successes**
- However late an `UP` or an `ok` comes, it never makes a computer count as working with a component that it didn't have at that startup.
- If the computer now has other components than it had then, the `UP` changes no count of failures, no standing and no withdrawal. That an `ok` then leaves the failures alone too is only tested.
- Both suppose that the computer hasn't sent that `startup` id with other hardware.

**One faulty computer**
- No change to the saved data leaves a withdrawal in force unless at least three different computers with its component are failing on that image. That covers requests, `FORGET`, dropping old records, and any change that's added later.
- A request or a `FORGET` never changes another computer's attempts or failures.
- So whatever one computer sends, and however often, another that has no failures on an image that it can run is still offered that image or a more wanted one. That holds if at most one other computer is failing on it. With two or more others failing, one computer can tip the count.

The proofs take the store's word for how its tables work. The claims on withdrawals are proved of a new server and kept by each change, and aren't checked of the data that's loaded at a start. Typical components are found from bit sets in memory, which are proved to agree with the saved records, after a start too.

## What's checked as it runs
Before a change is saved, each new withdrawal has to name at least three computers whose own records show them failing with its component, and no withdrawal's record may be erased.

## What's only tested
Everything else is only tested. That includes reading and writing datagrams and the catalog, the recorded reasons, how long records are kept, the operator's port, the limit on computers, and that answered requests survive a crash.
- Random histories compare each reply, and all that the operator is shown, with a slow model. They have changing catalogs and hardware, late reports and copies, and `FORGET`. They also run through the whole server, with power failures.
- Simulations run the server through races and disk faults.
- Scripts run the real build. One boots 5,000 computers, one times a district's startup while 5,000 are failing, and one fills it to its limit of 100,000 and lists them. Each kills it along the way.
