# Notes

## Open questions
None.

## Rules that must always hold
1. My computer is never offered an image whose stated requirements it lacks.
2. My computer is always offered something, if it meets any image's requirements, unless its request can't be saved. Then it gets `LATER`, and its answer once there's room, however the server started.
3. However often my computer repeats itself in one startup, that's one attempt.
4. If an image keeps failing on my computer, it gets another that it can run, except for a trial.
5. One faulty computer can't get an image withdrawn from mine, however often it fails.
6. When several computers that share a component fail on an image, similar ones get a safer image, except for a trial or a pin, and I can find out why.
7. A crash of the server loses nothing that it has answered.
8. My computer isn't steered away from an image if it lacks a component that all the computers failing on that image have.
9. A success never speaks for a component that the computer didn't have at that startup.
10. My computer gets a trial only straight after a good startup, and only of an image that it's itself failing on.
11. After a failed trial, it gets no other of that image until the whole wait has passed or I send `RETRY`. Repeated requests never shorten the wait.
12. Neither `RETRY` nor offering a trial changes any failure, standing or withdrawal.
13. My pinned computer gets its pinned image, except where rule 1 or 4 forbids it. Neither a withdrawal nor a trial of another image takes it off.
14. Adding or removing a pin changes no failure, standing or withdrawal.
15. While no pin names my computer, its image is chosen as if there were no pins.
16. Dropping old records never brings a withdrawal into force.
17. Every new attempt of my pinned computer shows either `pinned=yes` or why not, and never both.

## Other rules
- A machine is *working* on an image from a success until it has failed twice in a row, and *failing* from then until its next success.
- An image is withdrawn for every component with which at least three machines are failing on it, if they outnumber the working ones that have that component.
- One machine may tip the count, by failing, recovering or being forgotten. It can be the third to fail, the one that puts the failing in the majority, or the second to lack a typical component. It never counts as more than one.
- A withdrawal steers only the machines that have all of its typical components. Those go by the machines that are failing now, each with the components of its latest failure.
- A machine that's working on an image keeps it despite a withdrawal, unless it got the component after its last success.
- A withdrawal is lifted as soon as the machines no longer justify it. Its record is kept, however many there are, until the same image is withdrawn for the same component again.
- If every image that a machine can run is failing or withdrawn, it gets the one with the fewest failures in a row. A tie goes to the safest.
- But once they've all failed twice, one that fails a third time or more gives way to the next more wanted, and the most wanted to the safest. So each gets its turn, however often it has failed.
- The first report of an attempt stands. An attempt that was counted as a failure for its silence can still be reported as a success, which clears that image's failures on the machine.
- But a success for a startup from before the machine's components last changed is only noted and shown, even if they changed back. Another order or another memory size is no change. An `ok` in the `BOOT` that brings the change still counts, for the old components.
- Attempts that were saved before the server kept track of such changes count as made with the components that the machine had last.
- Once a startup is forgotten, after 16 later ones or a `FORGET`, a copy of its `BOOT` is a new attempt, and a report of it is ignored.
- An offer that goes `STALE` counts as a silent attempt, even if the machine never booted it.
- A machine's failures follow its id, even if its hardware changes. A startup's hardware is what its first `BOOT` listed.
- But its failures with a card don't outlast a recovery without it. It never counts as working with the card, but it's no longer failing, so the card's withdrawal may be lifted.
- A machine's record of an image or a revision is dropped once that has been out of the catalog for 16 of its startups in a row. Its wait for a trial goes too, with its failed trials and any `RETRY`. Until then its good startups go on counting.
- But a success isn't dropped while that would bring a withdrawal into force. It goes at a later startup of that machine, once it wouldn't. `FORGET` always drops it.
- Any failure on an image starts the count of good startups again and ends a `RETRY`, but only a failed trial doubles the wait. A trial that goes `STALE` is a failed one.
- A `BOOT`'s `ok` for an older startup comes before the silence of the latest one, so it doesn't count toward the wait that this silence starts.
- A due image that the machine would be offered anyway isn't a trial.
- While a machine is failing on its pinned image or can't run it, it gets what it would without the pin, trials of other images included. Failures from before the pin count too.
- But a pinned image that's due gets its trial first, even if it's wanted less than what the machine would get otherwise. That attempt shows `pinned=yes trial=yes`.
- A machine that's failing on every image takes them in turn, pinned or not. Its turns on the pinned one show `pinned=yes`.
- Attempts that were saved before the server kept track of skipped pins show no `pin_skipped`.
- A log line is written after its change is saved, so a crash just then can lose the line. The attempt still shows its `pin_skipped`.
- A pin holds no place among the 100,000 machines, and a pin with no machines still has to name a listed image.
- After a start that can't save, the server has to read through its records once there's room. New startups get `LATER` until it has, and `WITHDRAWALS` is slower. Repeats, `UP` and `FORGET` don't wait for that.
- `RETRY` answers `ERROR later` when the server can't tell whether it was saved. If the disk failed to sync the write, and the server stopped before it had taken that back, the `RETRY` may be in force after the restart.
- Data from before trials opens with no good startups or failed trials counted. A latest attempt that succeeded is still good enough for a `RETRY`'s trial.
- The network is trusted, so a computer is whoever it says it is. Someone who invents three computers can get an image withdrawn, or add withdrawals' records until memory is full, and a forged sender can aim replies at another host.
- Capitals in a request's machine id and components are read as lower case, in the operator's commands too. Anywhere else, a name with capitals is refused.
- A datagram that's too long, isn't UTF-8, or doesn't begin with `BOOT` or `UP` gets no reply.
- The operator's connection is closed after a line that isn't a command, and with no reply if that's over 1,024 bytes.
- An option that's repeated keeps its last place.
- `MACHINES` and `WITHDRAWALS` each list one moment, however long they take to send.
- The server keeps up to 100,000 machines. A new one after that gets `LATER`, until the operator forgets some.
