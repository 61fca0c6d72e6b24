# Notes

## Open questions
- **How many machines are "several"?** Three, and they have to outnumber the machines with the same component on which the image works. Otherwise three broken computers could take an image from thousands that have the same network card.
- **May one computer tip the count?** Yes. It can be the third to fail, or the one that puts the failing in the majority, and so can forgetting one that works. It never counts as more than one.
- **Which shared component is to blame?** Every one that meets that test. So if the first machines to try an image all fail, it's withdrawn even for their commonest parts, which halts the rollout until the operator raises its revision.
- **Should the computers that work on a newer image speak for its fallback?** They don't, and a fallback is mostly tried by computers that are already in trouble. So three with one bad graphics card can get it withdrawn for their processor too, and every computer with that processor then skips it. The alternative is never to blame a part that's common among working computers, which would be slower to stop an image that's broken for all.
- **Should a failed image be tried again in time?** It isn't, while a safer one works, since each try costs a pupil a failed startup. So after an outage that stops machines from booting or reporting twice in a row, the operator has to raise the revision.
- **Should a late success outweigh the failures that came after it?** It does, and it's credited to the computer's latest hardware. So an old `UP` from before a card was fitted can lift that card's withdrawal. The alternative is to ignore a success once a later attempt on that image has failed.
- **Should a computer get an image when its request can't be saved?** It gets `LATER`, which puts rule 7 before rule 2. So nobody boots while the disk is full, and no new computer does once there are 100,000. One whose id keeps changing can use those up, and no command lists the ids to forget. The alternative is to offer an image without recording it.
- **Is the network trusted?** The spec has no sign-in, so a computer is whoever it says it is. Someone who invents three computers can get an image withdrawn, or add withdrawals' records until memory is full, and a forged sender can aim replies at another host.

## Rules that must always hold
1. My computer is never offered an image whose stated requirements it lacks.
2. My computer is always offered something, if it meets any image's requirements.
3. However often my computer repeats itself in one startup, that's one attempt.
4. If an image keeps failing on my computer, it gets another that it can run.
5. One faulty computer can't get an image withdrawn from mine, however often it fails.
6. When several computers that share a component fail on an image, similar ones get a safer image, and I can find out why.
7. A crash of the server loses nothing that it has answered.

## Other rules
- A machine is *working* on an image from a success until it has failed twice in a row, and *failing* from then until its next success.
- A machine that's working on an image keeps it despite a withdrawal, unless it got the component after its last success.
- A withdrawal is lifted as soon as the machines no longer justify it. Its record stays, until the same image is withdrawn for the same component again.
- If every image that a machine can run is failing or withdrawn, it gets the one with the fewest failures in a row. A tie goes to the safest.
- But once they've all failed twice, one that fails a third time or more gives way to the next more wanted, and the most wanted to the safest. So each gets its turn, however often it has failed.
- The first report of an attempt stands. An attempt that was counted as a failure for its silence can still be reported as a success, which clears that image's failures on the machine.
- Once a startup is forgotten, after 16 later ones or a `FORGET`, a copy of its `BOOT` is a new attempt, and a report of it is ignored.
- An offer that goes `STALE` counts as a silent attempt, even if the machine never booted it.
- A machine's failures follow its id, even if its hardware changes. A report, however late, is taken to be about the hardware of the last startup that the server saw before it.
- A machine's record of an image or a revision is dropped once that has been out of the catalog for 16 of its startups in a row.
- Capitals in a request's machine id and components are read as lower case. Anywhere else, a name with capitals is refused.
- A datagram that's too long, isn't UTF-8, or doesn't begin with `BOOT` or `UP` gets no reply.
- The operator's connection is closed after a line that isn't a command, and with no reply if that's over 1,024 bytes.
- An option that's repeated keeps its last place. An image's options and all its workarounds may total 8,000 bytes.
- The server keeps up to 100,000 machines. A new one after that gets `LATER`, until the operator forgets some.
