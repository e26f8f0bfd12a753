# Reviews

## 2027-01-07, at be723f8
Two bugs, both about a tie that's out of service and still carries a source. With every tie in service I found none.

**Tried,** from a caller that isn't committed:
- 1.2 million random calls in 3,000 plants, against simulated crosspoints. Every picture and every list of lost destinations was right, and nothing switched an on-air tie without the override, or a bad tie at all.
- README.md's three programs, and its steps for moving a source off a bad tie.
- Made-up ids, and eleven ways round a ban or the read-only fields. The ids found nothing, and none of the ways compiled.
- A star of 2,000 frames, 200,000 destinations on one route, and 2,560 busy ties on each side of a hub. The slowest call, an override, took 0.9 s.

The cases below start with the ticket's plant. UP 1 and UP 2 run from Studio to Hub, and DOWN 1 and DOWN 2 from Hub to Control. CAM 4 and NEWS are in Studio, REC is in Hub, and PROGRAM (on air) and MON 1 are in Control. DIRECT, where it's added, runs from Studio to Control.

### Bugs
**1. A monitor on a bad tie keeps its source off the air, though another way is wholly free.**
- Input: add DIRECT, and route CAM 4 to MON 1, which gets DIRECT. Take DIRECT out of service. Ask for CAM 4 on PROGRAM.
- Right answer: UP 1 and DOWN 1, both fresh. The ticket says that a request passes over the bad tie "and takes the best of the other ways". SPEC.md reports failure only "when none is free", and forbids a fresh tie only while one that carries the source "is available", which DIRECT isn't. No source would take two ties between the same two frames, and the hub ticket lets a source "enter one frame from two different frames". `record` accepts this very route.
- What it did: `route`, `seize`, and `seize` naming UP 1 and DOWN 1 all fail with `:no_free_tie`. All four hub ties are free and in service, and PROGRAM stays dark.
- README.md and rule 3 of NOTES.md describe this refusal, and tests/service.tests expects it. But neither SPEC.md nor a ticket words rule 3 that way, so unlike question 1 below, this is no clash between the owner's rules.

**2. README.md's steps for moving a source off a bad tie leave the air dark, though it has a spare way.** They say that this happens only "without a spare way". I ran them as printed.
- Input A: route CAM 4 to REC and then to PROGRAM, so both are on UP 1. Add DIRECT. Add REC 2 in Hub, and route NEWS to it, which takes UP 2. Run the steps for UP 1.
- Right answer: PROGRAM gets CAM 4 by DIRECT, and only REC, which has no way, stays dark.
- What they did: they fail with `:no_free_tie`, and both stay dark. A `route` for PROGRAM straight afterwards gets DIRECT.
- Input B: route CAM 4 to REC and then to PROGRAM. Take UP 1 out of service, and run the steps for DOWN 1, as when both cables are found bad.
- Right answer: PROGRAM ends up with CAM 4, since UP 2 and DOWN 2 are free and in service, or at least isn't released.
- What they did: they release PROGRAM, and then fail with `:no_free_tie`. PROGRAM stays dark.

### For the owner to decide
README.md or NOTES.md names each of these gaps, and each could hurt on air.
1. **May a source take a tie beside its own bad one?** This is NOTES.md's open question, where the ticket clashes with "no source takes two ties between the same two frames".
   - Route CAM 4 to MON 1, and take DOWN 1 out of service. CAM 4 on PROGRAM is refused, even with the override, though DOWN 2 is free.
   - The same rule can also **black out the air while a whole way is free,** which the open question doesn't say. Route CAM 4 to REC. Add DIRECT, and route NEWS to PROGRAM by it. Take UP 1 out of service. The override for CAM 4 on MON 1 takes DIRECT and blacks out PROGRAM, though UP 2, DOWN 1 and DOWN 2 are free and in service.
2. **Should a refused record still leave its ties unprotected?** The hub ticket said so. Record CAM 4 to MON 1 by UP 1 and DOWN 1. Recording CAM 4 to PROGRAM by UP 2 and DOWN 2 is then refused, and an ordinary request for NEWS on REC is told to switch UP 2, which would put NEWS on air. Only README.md's advice, to deal with each refusal first, prevents that.
