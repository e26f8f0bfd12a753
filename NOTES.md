# Notes

## Open questions
None.

## What must always hold
1. A tie carries at most one source, so every destination on it sees the picture that it asked for.
2. A tie is free exactly when it feeds no destination. It feeds every destination whose route uses it, near or far.
3. A request gets no fresh tie while it could share a whole way, or beside a tie that it could share. A tie that's out of service can't be shared, so it keeps its source off no other.
4. Without the override, neither tie that feeds an on-air destination is ever switched, to another source or another first tie, and no call changes the picture of a destination that it doesn't name. That goes for every public function, including one that's added later.
5. With the override, every destination that lost its picture is returned to the caller, once, in whatever frame, and no other is.
6. A request is refused only when there's no way in service that it may use, or it names an unknown id or an unsuitable tie. It gets its whole way, or changes nothing.
7. Left to choose, the override blacks out as few on-air destinations as any way that it may use would, and then as few in all.
8. The override is clearly marked: plant software can ban it or keep it to one module, and another package needs a grant for it.
9. Equipment in known frames is always accepted, unless it's a tie within one frame, and stays as it was described. Adding it disturbs no route.
10. No call panics or hangs, and plant software that says `must not panic` and `must terminate` can make every call.
11. Recording never changes a picture that the pool already has, the source on a tie in use, or a mark. A refused record changes nothing.
12. If a pool's plant is described again, in the same order, its routes and marks may be recorded in any order. Every record is accepted, and the new pool answers every later call as the old one would, though it may list a tie's destinations, or the lost ones, in another order.
13. Every picture from another frame has an unbroken way from its source, each of whose ties carries that source. A way is one tie, or two end to end through a third frame, and never three.
14. A route's second tie is fed by one first tie, and is shared only along with that one. On any other way it counts as carrying another source. A source may be on any number of ties between the same two frames.
15. No request, with or without the override, switches a tie that's out of service, or puts another destination on it.
16. Marking a tie in or out of service changes no picture and no route, and no other call changes that mark.
17. While every tie is in service, the rules about service change no call's choice or refusal.
18. Routes that the frames could really hold together, each on a way, are all accepted as records, in any order.
19. Switching the frames as each answer says gives every destination its picture, by the very ties that the pool names for it.

## Other rules
- An ordinary request may use a tie in service that it can share, a free one, or one that its destination has to itself while off air. An on-air destination may not switch its own tie, and needs another or the override.
- A request, with or without the override, passes over a tie that's out of service, even one that carries its source or that its destination has to itself.
- Only the override may take a second tie that carries its source from another first tie. That tie is then fresh, it counts as switched while in use, and those that it fed are lost.
- Of the ways that it may use, it takes the one that switches the fewest ties, then has fewer ties, then switches the fewest that are in use, and then has the earliest added first tie, and then second. No other route is moved to make room.
- Frames are "not joined" only if there's no way, in service or not. Any other request that can't be met is refused since no tie is free.
- The ties that could carry a route are those on any way, in service or not, each once, in the order added. Within one frame there are none.
- The on-air mark protects the tie, and doesn't lock the destination. A call that names it may route it to another source or release it, with no override.
- An ordinary request never takes a tie that feeds others, even if they're all off air.
- One pool describes a whole plant, and ids needn't tell pools apart.
- Asking again for the source that a destination already shows changes nothing, even if there's now a better way or one of its ties is out of service, and one release still lets go.
- Releasing a destination that has no picture succeeds, and does nothing.
- A destination keeps its on-air mark when it's released or loses its picture, and may be marked while it has none.
- A new tie is in service, and repeating a mark changes nothing. Marking an unknown tie is refused as an unknown tie, and such a tie isn't in service.
- A tie that's out of service keeps its routes until they're released, replaced or lost. It's then free, and still out of service.
- The steps for a bad cable release all of the tie's destinations, and then route each again. Only those with no spare way are left dark, on air or not, and each of those is reported.
- The override does what an ordinary request would, if that works. Otherwise, of the ways that it doesn't pass over, it takes the one that blacks out the fewest on-air destinations, then the fewest in all, and then goes by an ordinary request's order.
- The destination that asks for an override is never reported or counted as lost, even if it was on a seized tie.
- A lost destination stays dark until it's routed again, even after a tie comes free.
- The engineer may name one or two ties to sacrifice, in either order, and naming one twice is naming it once. The override may then use only those, and what an ordinary request could before anything was switched. It needn't take them all.
- A `sacrifice` that's out of service, or on no way for the request, is refused as unsuitable, even if no tie had to be seized.
- If a request has several faults, an unknown source is reported first, then an unknown destination, and then an unsuitable `sacrifice`. An unknown `sacrifice` counts as unsuitable.
- A record names a source, a destination and its ties in order from the source, or none if they're in one frame. It never chooses a tie, leaves nothing to switch, and isn't an override. The route is then like any other.
- A record takes no notice of whether a tie is in service.
- Recording the very route that a destination already has succeeds, and changes nothing.
- Any other record is refused for the first of these that's true: the source is unknown, the destination is unknown, the ties are unsuitable, the destination has another route, either tie carries another source, or another first tie feeds its second tie. The last three each have their own words.
- A record's ties are unsuitable unless they form a way, or there are none and the route is within one frame. So an unknown tie is unsuitable, and so are three ties, or two that leave a frame and come back to it.
- A refused record doesn't hold its ties back. So the steps for a restart take each of them out of service, until an engineer has dealt with that route. They report the refusal, skip an unknown tie, and go on to the other routes.
- Names are only labels, and may be empty or repeated. Equipment can't be removed.
