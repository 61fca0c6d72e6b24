# Notes

## Open questions
- **How many machines are "several"?** Three, and they have to outnumber the machines with the same component on which the image works. Otherwise three broken computers could take an image from thousands that have the same network card.
- **Is the network trusted?** The spec has no sign-in, so a computer is whoever it says it is. Someone who invents three computers can get an image withdrawn.

## Rules that must always hold
1. My computer is never offered an image whose stated requirements it lacks.
2. My computer is always offered something, if it meets any image's requirements.
3. However often my computer repeats itself in one startup, that's one attempt.
4. If an image keeps failing on my computer, it gets another.
5. One faulty computer can't get an image withdrawn from mine, however often it fails.
6. When several computers that share a component fail on an image, similar ones get a safer image, and I can find out why.
7. A crash of the server loses nothing that it has answered.
