# Notes

## Open questions
- **May a destination change source on the tie that it has to itself, when no other tie is free?** SPEC.md says to fail when none is free, but also that a tie is freed when its last destination lets go. Today an off-air destination may, since otherwise a monitor could get stuck on one picture. An on-air destination may not, since that would reassign a tie that feeds the air. It needs a second tie or the override.
- **Does the on-air mark lock the destination too?** SPEC.md only protects its tie. Today a call that names an on-air destination may route it to another source or release it, with no override. So even software that bans the override can release PROGRAM, and give its tie to a monitor. The alternative is to refuse those calls until the mark is taken off, which would also stop an ordinary cut on air.
- **May an ordinary request take a tie that feeds only other, off-air destinations?** Today it may not, since SPEC.md says to fail when none is free. That takes the override too.
- **May a route pass through a third frame?** SPEC.md speaks of one tie for a request, so today it may not.
- **Does the pool have to outlast a restart of the control software?** SPEC.md doesn't say. Today it can't be saved, or told which tie already carries a source. Asking for the same routes again may pick other ties, and so switch one that still feeds the air. The alternative is a call that records a route on a named tie.
- **Will one program have several pools?** Today an id from another pool is taken for this pool's equipment of the same number, so releasing another plant's monitor can darken this one's PROGRAM. The alternative is for the caller to give each pool a label that its ids carry, which changes `Pool.new` and the id types.

## What must always hold
1. A tie carries at most one source, so every destination on it sees the picture that it asked for.
2. A tie is free exactly when it feeds no destination.
3. A request never gets a fresh tie while one that already carries its source reaches its frame.
4. Without the override, no tie that feeds an on-air destination is ever reassigned, and nobody's request costs another destination its picture.
5. With the override, every destination that lost its picture is returned to the caller, and no other is.
6. A request is refused only when there's no tie for it, or it names an unknown id or an unsuitable tie. A refusal changes nothing.
7. Left to choose, the override blacks out as few on-air destinations as any tie would, and then as few in all.
8. The override is clearly marked: plant software can ban it or keep it to one module, and another package needs a grant for it.
9. Equipment in known frames is always accepted, unless it's a tie within one frame, and stays as it was described. Adding it disturbs no route.
10. No call panics or hangs, and plant software that says `must not panic` and `must terminate` can make every call.

## Other rules
- Among equally good ties, the one that was added first is taken.
- A destination that changes source takes a free tie in preference to switching its own.
- Asking again for the source that a destination already shows changes nothing, and one release still lets go.
- Releasing a destination that has no picture succeeds, and does nothing.
- A destination keeps its on-air mark when it's released or loses its picture, and may be marked while it has none.
- The destination that asks for an override is never reported as lost, even if it was on the seized tie.
- A lost destination stays dark until it's routed again, even after a tie comes free.
- A `sacrifice` that doesn't run between the request's frames is refused, even if no tie had to be seized.
- If a request has several faults, an unknown source is reported first, then an unknown destination, and then an unsuitable `sacrifice`. An unknown `sacrifice` counts as unsuitable.
- Names are only labels, and may be empty or repeated. Equipment can't be removed.
