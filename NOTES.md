# Notes

## Open questions
- **Should a refused record keep its tie out of use?** The ticket says that it changes nothing. So if two ties really carry one source to a frame, the second is refused and still looks free, and a request for another source could switch it, even if it feeds the air. Today the caller has to move that destination before it takes requests, as README.md says. The alternative is for the pool to hold such a tie back until then.

## What must always hold
1. A tie carries at most one source, so every destination on it sees the picture that it asked for.
2. A tie is free exactly when it feeds no destination.
3. A request never gets a fresh tie while one that already carries its source reaches its frame.
4. Without the override, no tie that feeds an on-air destination is ever reassigned, and no call changes the picture of a destination that it doesn't name. That goes for every public function, including one that's added later.
5. With the override, every destination that lost its picture is returned to the caller, and no other is.
6. A request is refused only when there's no tie for it, or it names an unknown id or an unsuitable tie. A refusal changes nothing.
7. Left to choose, the override blacks out as few on-air destinations as any tie would, and then as few in all.
8. The override is clearly marked: plant software can ban it or keep it to one module, and another package needs a grant for it.
9. Equipment in known frames is always accepted, unless it's a tie within one frame, and stays as it was described. Adding it disturbs no route.
10. No call panics or hangs, and plant software that says `must not panic` and `must terminate` can make every call.
11. Recording never changes a picture that the pool already has, the source on a tie in use, or a mark. A refused record changes nothing.
12. If a pool's plant is described again, in the same order, its routes and marks may be recorded in any order. Every record is accepted, and the new pool answers every later call as the old one would, though it may list a tie's destinations, or the lost ones, in another order.

## Other rules
- When no other tie is free, an off-air destination may switch a tie that it has to itself. An on-air one may not, and needs a second tie or the override.
- The on-air mark protects the tie, and doesn't lock the destination. A call that names it may route it to another source or release it, with no override.
- An ordinary request never takes a tie that feeds others, even if they're all off air.
- One pool describes a whole plant, and ids needn't tell pools apart.
- For now, a route doesn't pass through a third frame.
- Among equally good ties, the one that was added first is taken.
- A destination that changes source takes a free tie in preference to switching its own.
- Asking again for the source that a destination already shows changes nothing, and one release still lets go.
- Releasing a destination that has no picture succeeds, and does nothing.
- A destination keeps its on-air mark when it's released or loses its picture, and may be marked while it has none.
- The destination that asks for an override is never reported as lost, even if it was on the seized tie.
- A lost destination stays dark until it's routed again, even after a tie comes free.
- A `sacrifice` that doesn't run between the request's frames is refused, even if no tie had to be seized.
- If a request has several faults, an unknown source is reported first, then an unknown destination, and then an unsuitable `sacrifice`. An unknown `sacrifice` counts as unsuitable.
- A record names a source, a destination and the tie between them, or no tie if they're in one frame. It never chooses a tie, leaves nothing to switch, and isn't an override. The route is then like any other.
- Recording the very route that a destination already has succeeds, and changes nothing.
- Any other record is refused for the first of these that's true: the source is unknown, the destination is unknown, the tie is unsuitable, the destination has another route, the tie carries another source, or another tie carries this source to that frame. The last three each have their own words.
- A record's tie is unsuitable if it's unknown, or doesn't run from the source's frame to the destination's. Naming none for two different frames gets the same refusal, in the same words.
- Names are only labels, and may be empty or repeated. Equipment can't be removed.
