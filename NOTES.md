# Notes

## Open questions
None.

## What must always hold
1. A tie carries at most one source. Every picture from another frame comes by an unbroken way, each of whose ties carries its source. A way is one tie, or two end to end through a third frame, and never three.
2. A tie is free exactly when it feeds no destination. It feeds every destination whose route uses it, near or far.
3. A request gets no fresh tie while it could share a whole way, or beside a tie that it could share.
4. Without the override, neither tie that feeds an on-air destination is ever switched, to another source or another first tie, and no call changes the picture of a destination that it doesn't name. That goes for every public function, including one that's added later.
5. With the override, every destination that lost its picture is returned to the caller, once, in whatever frame, and no other is.
6. Left to choose, the override blacks out as few on-air destinations as any way that it may use would, and then as few in all.
7. The override is clearly marked: plant software can ban it or keep it to one module, and another package needs a grant for it.
8. A route's second tie is fed by one first tie, and is shared only along with that one. On any other way it counts as carrying another source. A source may be on any number of ties between the same two frames.
9. A request gets its whole way or is refused, and it's refused only when there's no way in service that it may use, or it names an unknown id or an unsuitable tie. A refused call, of any kind, changes nothing.
10. No request, with or without the override, switches a tie that's out of service, or puts another destination on it. Since such a tie can't be shared, it keeps its source off no other.
11. Marking a tie in or out of service changes no picture and no route, and no other call changes that mark.
12. Recording never changes a picture that the pool already has, the source on a tie in use, or a mark.
13. Routes that the frames could really hold together, each on a way, are all accepted as records, in any order. So a pool can be restarted: describe its plant again in the same order, and give it the routes and marks in any order. The new pool answers every later call as the old one would, though it may list a tie's destinations, or the lost ones, in another order.
14. Switching the frames as each answer says gives every destination its picture, by the very ties that the pool names for it.
15. Equipment in known frames is always accepted, unless it's a tie within one frame, and stays as it was described. Adding it disturbs no route.
16. No call panics or hangs, and plant software that says `must not panic` and `must terminate` can make every call.

## Other rules
- One pool describes a whole plant, and ids needn't tell pools apart.
- An unknown id is refused by `ties_for`, and by every call that changes the pool. The other queries find it linked to nothing.
- Names are only labels, and may be empty or repeated.
- If a request has several faults, an unknown source is reported first, then an unknown destination, then an unsuitable `sacrifice`, and then frames that aren't joined.
- Asking again for the source that a destination already shows moves nothing, even if there's now a better way or one of its ties is out of service, and one release still lets go.
- A tie that's out of service keeps its routes until they're released, replaced or lost. It's then free, and still out of service.
- Repeating a mark changes nothing. Marking an unknown tie is refused as an unknown tie, and such a tie isn't in service.
- The override passes over a tie that's out of service even if the ways that are left black out the air.
- Releasing a destination that has no picture succeeds, and does nothing.
- A destination keeps its on-air mark when it's released or loses its picture, and may be marked while it has none.
- A destination that lost its picture stays dark until it's routed again, even after a tie comes free.
- The destination that asks for an override is never reported or counted as lost, even if it was on a seized tie.
- If the override takes a second tie that carries its source from another first tie, that tie is fresh, it counts as switched while in use, and those that it fed are lost.
- Naming a `sacrifice` twice is naming it once. The override needn't take every tie that's named, and what else it may use is judged before anything is switched.
- A `sacrifice` that's unknown, out of service or on no way for the request is refused as unsuitable, even if no tie had to be seized.
- A record's ties are unsuitable if one is unknown, or if they leave a frame and come back to it. Only a route within one frame has none.
- `ties_for` lists no ties within one frame, or between frames that aren't joined, and refuses neither question.
