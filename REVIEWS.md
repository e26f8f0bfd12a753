# Reviews

## 2027-01-07, at be723f8
Two bugs, both about a tie that's out of service and still carries a source. With every tie in service I found none.

**Tried,** from a caller that isn't committed:
- 1.2 million random calls in 3,000 plants, against simulated crosspoints. Every picture and every list of lost destinations was right, and nothing switched an on-air tie without the override, or a bad tie at all.
- README.md's three programs, and its steps for moving a source off a bad tie.
- Made-up ids, and eleven ways round a ban or the read-only fields. The ids found nothing, and none of the ways compiled.
- A star of 2,000 frames, 200,000 destinations on one route, and 2,560 busy ties on each side of a hub. The slowest call, an override, took 0.9 s.

The cases below start with the ticket's plant. UP 1 and UP 2 run from Studio to Hub, and DOWN 1 and DOWN 2 from Hub to Control. CAM 4 and NEWS are in Studio, REC is in Hub, and PROGRAM (on air) and MON 1 are in Control. DIRECT, where it's added, runs from Studio to Control.

### Bugs
**1. A monitor on a bad tie keeps its source off the air, though another way is wholly free.**
- Input: add DIRECT, and route CAM 4 to MON 1, which gets DIRECT. Take DIRECT out of service. Ask for CAM 4 on PROGRAM.
- Right answer: UP 1 and DOWN 1, both fresh. The ticket says that a request passes over the bad tie "and takes the best of the other ways". SPEC.md reports failure only "when none is free", and forbids a fresh tie only while one that carries the source "is available", which DIRECT isn't. No source would take two ties between the same two frames, and the hub ticket lets a source "enter one frame from two different frames". `record` accepts this very route.
- What it did: `route`, `seize`, and `seize` naming UP 1 and DOWN 1 all fail with `:no_free_tie`. All four hub ties are free and in service, and PROGRAM stays dark.
- README.md and rule 3 of NOTES.md describe this refusal, and tests/service.tests expects it. But neither SPEC.md nor a ticket words rule 3 that way, so unlike question 1 below, this is no clash between the owner's rules.

**2. README.md's steps for moving a source off a bad tie leave the air dark, though it has a spare way.** They say that this happens only "without a spare way". I ran them as printed.
- Input A: route CAM 4 to REC and then to PROGRAM, so both are on UP 1. Add DIRECT. Add REC 2 in Hub, and route NEWS to it, which takes UP 2. Run the steps for UP 1.
- Right answer: PROGRAM gets CAM 4 by DIRECT, and only REC, which has no way, stays dark.
- What they did: they fail with `:no_free_tie`, and both stay dark. A `route` for PROGRAM straight afterwards gets DIRECT.
- Input B: route CAM 4 to REC and then to PROGRAM. Take UP 1 out of service, and run the steps for DOWN 1, as when both cables are found bad.
- Right answer: PROGRAM ends up with CAM 4, since UP 2 and DOWN 2 are free and in service, or at least isn't released.
- What they did: they release PROGRAM, and then fail with `:no_free_tie`. PROGRAM stays dark.

### For the owner to decide
README.md or NOTES.md names each of these gaps, and each could hurt on air.
1. **May a source take a tie beside its own bad one?** This is NOTES.md's open question, where the ticket clashes with "no source takes two ties between the same two frames".
   - Route CAM 4 to MON 1, and take DOWN 1 out of service. CAM 4 on PROGRAM is refused, even with the override, though DOWN 2 is free.
   - The same rule can also **black out the air while a whole way is free,** which the open question doesn't say. Route CAM 4 to REC. Add DIRECT, and route NEWS to PROGRAM by it. Take UP 1 out of service. The override for CAM 4 on MON 1 takes DIRECT and blacks out PROGRAM, though UP 2, DOWN 1 and DOWN 2 are free and in service.
2. **Should a refused record still leave its ties unprotected?** The hub ticket said so. Record CAM 4 to MON 1 by UP 1 and DOWN 1. Recording CAM 4 to PROGRAM by UP 2 and DOWN 2 is then refused, and an ordinary request for NEWS on REC is told to switch UP 2, which would put NEWS on air. Only README.md's advice, to deal with each refusal first, prevents that.

## 2027-01-07, at af33c76
One more bug, in README.md's steps for a restart. I found none in the pool's own choices. The code hasn't changed since the review above, so its two bugs stand.

**Tried,** from callers that aren't committed:
- Which way is chosen, and which reason is given. 2.8 million random calls in 6,000 plants matched a brute-force model that I wrote from the tickets, apart from the rule behind bug 1 and question 1 above, which I copied in. They included named sacrifices, records, new ties, and restarts with the routes and marks shuffled.
- Restarts on frames that were patched by hand, against simulated crosspoints.
- 50 tasks sharing one pool, a copy of a pool, and odd names, including one borrowed from the pool itself.
- 30 million calls on one pool, which grew no slower or larger.
- The plant of 16 frames with 256 destinations on every tie. A refusal took 0.2 ms, and an override 57 ms.
- Releasing and publishing the package, and building a program from the published archive.

### Bugs
**1. README.md's steps for a restart can put the wrong source on air, with no override.** They say to record the on-air routes first, and to deal with each refusal before other requests, and they offer `route` for that. With two refusals, routing one can switch the other's live tie. So that advice doesn't close question 2 above, as the last review thought. Each call does what the tickets say, and it takes frames that were patched by hand, as on the day that the pool is first used.
- Input: UP 1 to UP 4 run from Studio to Hub, and DOWN 1 and DOWN 2 from Hub to Control. CAM 4 and NEWS are in Studio. TX 1 and TX 2 are in Hub, PROGRAM and STREAM are in Control, and all four are on air. Record the live routes below, and set the marks. The last two records are refused with `:source_has_another_tie`, so `route` each, in the same order.
  1. CAM 4 to TX 1, by UP 1.
  2. NEWS to TX 2, by UP 2.
  3. CAM 4 to PROGRAM, by UP 3 and DOWN 2.
  4. NEWS to STREAM, by UP 4 and DOWN 1.
- Right answer: STREAM shows NEWS throughout, since SPEC.md never reassigns an on-air tie without the override. That's possible here: routing STREAM before PROGRAM disturbs nobody.
- What it did: PROGRAM got UP 1, reused, and DOWN 1, fresh. Switching that put CAM 4 on STREAM, until STREAM's own request.
- If DOWN 2 is also marked out of service, STREAM's request then fails with `:no_free_tie`, and **CAM 4 stays on STREAM.** In the other order, both keep their pictures.

### For the owner to decide
README.md names each of these gaps, and a ticket settled it. The review above doesn't list them, and each could hurt on air.
1. **What should be done with a live route of three ties?** README.md says to deal with each refusal, but not how to deal with this one. In the ticket's plant, add Truck, with TX on air, and OUT from Control to Truck. TX has CAM 4 by UP 1, DOWN 1 and OUT, patched by hand. Its record is refused as unsuitable, and `route` says that the frames aren't joined. NEWS on REC then gets UP 1, which puts NEWS on TX.
2. **Should an id from before a restart be accepted?** Equipment can't be removed, so the way to retire some is to restart without it, which shifts the later ids. Add the destinations OLD, MON 1 and PROGRAM, keep MON 1's id, and describe the plant again without OLD. That id now means PROGRAM, and releasing it succeeds and takes PROGRAM's picture away. README.md forbids using such an id, but nothing catches it.
3. **Is banning the override enough?** Give PROGRAM, on air, CAM 4 by the only tie, in a program that bans `seize`. NEWS on PROGRAM is refused, but succeeds between unmarking PROGRAM and marking it again. `release` darkens it with the mark still on, and MON 1 then gets its tie.
