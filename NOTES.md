# Notes

## Open questions
None.

## Rules that must always hold
1. My computer is never offered an image whose stated requirements it lacks.
2. My computer is always offered something, if it meets any image's requirements, unless its request can't be saved. Then it gets `LATER`, and its answer once there's room, however the server started.
3. However often my computer repeats itself in one startup, that's one attempt.
4. If an image keeps failing on my computer, it gets another that it can run, except for a trial.
5. One faulty computer can't get an image withdrawn from mine, however often it fails.
6. When several computers that share a component fail on an image, similar ones get a safer image, except for a trial or a pin, and I can find out why. Mine isn't steered away if it lacks a component that all the computers failing on that image have.
7. A crash of the server loses nothing that it has answered.
8. A success never speaks for a component that the computer didn't have at that startup.
9. My computer gets a trial only straight after a good startup, and only of an image that it's itself failing on. After a failed trial, it gets no other of that image until the whole wait has passed or I send `RETRY`. Repeated requests never shorten the wait.
10. My pinned computer gets its pinned image, except where rule 1 or 4 forbids it. Neither a withdrawal nor a trial of another image takes it off. Each of its new attempts shows either `pinned=yes` or why not, and never both.
11. No failure, standing or withdrawal is changed by a `RETRY`, by offering a trial, or by adding or removing a pin. Dropping old records never brings a withdrawal into force.

## Other rules
These are the ones that neither SPEC.md nor README.md gives.

### Attempts and reports
- The first report of an attempt stands. An attempt that was counted as a failure for its silence can still be reported as a success, which clears that image's failures on the computer.
- An `ok` for an older startup comes before the silence of the latest one, so it doesn't count toward the wait that this silence starts.
- An offer that goes `STALE` counts as a silent attempt, even if the computer never booted it. If it was a trial, that has failed.
- Once a startup is forgotten, after 16 later ones or a `FORGET`, a copy of its `BOOT` is a new attempt, and a report of it is ignored.

### Changed hardware
- A startup's hardware is what its first `BOOT` listed. Another order of components or another memory size is no change.
- A success from before a change doesn't count even if the components have changed back. An `ok` in the `BOOT` that brings the change still counts, for the old components.
- A computer's failures follow its id, and count with the components of its latest failure. Those with a card don't outlast a recovery without it. The computer never counts as working with the card, but it's no longer failing, so the card's withdrawal may be lifted.
- A withdrawal does steer a working computer that got the component after its last success.

### Withdrawals and old records
- One computer never counts as more than one, but may tip the count by failing, recovering or being forgotten. It can be the third to fail, the one that puts the failing in the majority, or the second to lack a typical component.
- A lifted withdrawal stays listed, however many there are, until the same image is withdrawn for the same component again.
- A dropped record takes its wait for a trial with it, and its failed trials and any `RETRY`. Until it's dropped, good startups go on counting toward that wait.
- `FORGET` drops a success even if that brings a withdrawal into force.

### Pins
- A computer that's failing on every image takes them in turn, pinned or not. Its turns on the pinned one show `pinned=yes`, and aren't trials even if that image is due.
- A pin holds no place among the 100,000 computers, and a pin that names no computer still has to name a listed image.

### Requests and commands
- Capitals in a computer's id and components are read as lower case, in requests and in the operator's commands. Anywhere else, a name with capitals is refused.
- A datagram that's too long, isn't UTF-8, or doesn't begin with `BOOT` or `UP` gets no reply.
- An option that's repeated keeps its last place.
- The operator's connection is closed after a line that isn't a command, and with no reply if that's over 1,024 bytes.
- `MACHINES` and `WITHDRAWALS` each list one moment, however long they take to send.
- Someone who invents three computers can get an image withdrawn, or add withdrawals until memory is full, and a forged sender can aim replies at another host.

### Crashes and older data
- A log line is written after its change is saved, so a crash just then can lose the line.
- A `RETRY` that got `ERROR later` may be in force after a restart, if the disk failed to sync it and the server stopped before taking it back.
- After a start that can't save, `WITHDRAWALS` is slower until there's room and the server has read through its records.
- Data from older builds opens with no good startups, failed trials or `pin_skipped` that those didn't record. A latest attempt that succeeded is still good enough for a `RETRY`'s trial. If the build didn't track changes of hardware, its attempts count as made with the components that the computer had last.
