# tielines

A Stet package that picks tie lines between the routing frames of a broadcast plant. It reuses a tie that already carries the wanted source, takes a free one otherwise, and fails when there's none. A route may use two ties, through a third frame. Only the override, `seize`, can take a tie that feeds the air. The pool decides and keeps track, and your control software switches the crosspoints.

Add it to your program with `stet add PATH/TO/THIS/FOLDER plant/tielines`. It needs no grants.

```stet
import plant/tielines { Pool }

fn main() {
  var pool = Pool.new()
  studio = pool.add_frame("Studio")
  control = pool.add_frame("Control")
  _ = pool.add_tie("TIE 1", from: studio, to: control)
  camera = pool.add_source("CAM 4", studio)
  news = pool.add_source("NEWS", studio)
  program = pool.add_destination("PROGRAM", control)
  monitor = pool.add_destination("MON 1", control)
  pool.set_on_air(program, true)

  for destination in [program, monitor] {
    // A route has a leg for each tie, and none within one frame.
    for leg in pool.route(camera, destination) {
      match leg {
        :fresh(tie) => Console.print("Put the camera on {pool.ties.at(tie).name}, and connect to that")
        :reused(tie) => Console.print("Connect to {pool.ties.at(tie).name}, which has the camera")
      }
    }
  }

  // The only tie feeds the air, so this is refused, and the monitor keeps the camera.
  _ = pool.route(news, monitor) catch refusal { Console.print("Refused: {refusal}") }
}
```

demo/main.stet plays a longer shift, with an emergency in it.

| Call | What it does |
|-|-|
| `add_frame`, `add_source`, `add_destination`, `add_tie` | Describe the plant, at any time, and return ids. A tie runs one way. Use an id only with the pool that gave it out. |
| `route(source, destination)` | Replaces the destination's picture, and returns a `Route` that says what to switch. It fails with `:no_free_tie`, with `:frames_not_joined` if there's no way at all, or for an unknown id. |
| `record(source, destination, through)` | Takes up a route that's already switched, by the ties `through`, in order from the source, or by `[]` within one frame. See "After a restart". |
| `release(destination)` | Takes its picture away. A tie is freed when its last destination lets go. |
| `set_on_air(destination, is_on_air)` | Marks it as on air or off air. |
| `set_in_service(tie, is_in_service)` | Takes a tie out of service, or puts it back. It fails with `:unknown_tie`. See "A bad cable". |
| `seize(source, destination, sacrifice, second_sacrifice)` | The override, below. The last two are optional. |
| `source_at`, `ties_feeding`, `is_on_air` | Tell you about a destination. Its ties are in order from the source. |
| `source_on`, `destinations_fed_by`, `is_free`, `is_in_service` | Tell you about a tie. It feeds every destination whose route uses it, near or far. |
| `ties_for(source, destination)` | Lists the ties on any way for a route, in the order they were added, even if they're in use or out of service. |
| `frames`, `sources`, `destinations`, `ties` | The equipment, as read-only `IdMap`s. |

Carry out each call's switching before you make the next call. That includes `release`: switch the destination away, or it'll show whatever its old tie carries next.

With 16 frames, and 32 ties from each to each, a request takes about 5 µs, and a refusal about 50 µs when every tie is busy or out of service. With every tie busy, an override takes about 3 ms, with four destinations on each tie. It compares every way, so its time and memory grow with the ties into a third frame times the ties out of it: 256 of each take about 12 ms, and 2,560 of each take 0.75 s and 400 MB.

## Through a hub
A *way* from one frame to another is one tie, or two end to end through any third frame, and never three. A route lists its ties from the source, and each fresh one has to be switched in the frame that it leaves.

```stet
import plant/tielines { DestinationId, Pool, SourceId }

fn request(edit pool: Pool, source: SourceId, destination: DestinationId) {
  var input = pool.sources.at(source).name
  for leg in pool.route(source, destination) {
    tie = pool.ties.at(leg.tie())
    if leg is :fresh(_) {
      Console.print("In {pool.frames.at(tie.from).name}, connect {input} to {tie.name}")
    }

    input = tie.name
  }

  output = pool.destinations.at(destination)
  Console.print("In {pool.frames.at(output.frame).name}, connect {input} to {output.name}")
}

fn main() {
  var pool = Pool.new()
  studio = pool.add_frame("Studio")
  hub = pool.add_frame("Hub")
  control = pool.add_frame("Control")
  _ = pool.add_tie("UP 1", from: studio, to: hub)
  _ = pool.add_tie("DOWN 1", from: hub, to: control)
  camera = pool.add_source("CAM 4", studio)
  program = pool.add_destination("PROGRAM", control)
  recorder = pool.add_destination("REC", hub)

  request(edit pool, camera, program)
  request(edit pool, camera, recorder)
}
```

PROGRAM needs a switch in all three frames. REC then shares UP 1, and needs just the last:

    In Studio, connect CAM 4 to UP 1
    In Hub, connect UP 1 to DOWN 1
    In Control, connect DOWN 1 to PROGRAM
    In Hub, connect UP 1 to REC

A request may use a tie in service that carries its source, a free one, or one that its destination has to itself while off air. But a route's second tie is fed by one first tie, and can be shared only along with that one. On any other way it counts as carrying another source, so only the override may switch it.

Of the ways that it may use, a request takes the one that:
1. switches the fewest ties;
2. then has fewer ties;
3. then switches the fewest that are in use;
4. then has the earliest added first tie, and then second.

So it also goes round when the direct ties are busy. A destination that already shows the source stays as it is, and no other route is moved to make room.

## A bad cable
`set_in_service(tie, false)` keeps requests off a tie until `set_in_service(tie, true)` puts it back. A new tie is in service, and repeating a mark changes nothing.

Marking switches nothing, and putting a tie back moves no route. The tie's routes stay until they're released, replaced or lost, and a destination that asks again for the source that it shows stays as it is. Once the tie feeds nobody it's free, and still out of service.

`route` and `seize` pass over the tie, and take the best of the other ways, or fail with `:no_free_tie`. They neither switch it nor share it with another destination.

A bad tie doesn't keep its source off any other, so a new request for that source gets a spare one. To move the routes that are already on it, release all of its destinations, and then route each again with `request`, above. One with no spare way is left dark, even on air, and is reported.

```stet
fn move_off(edit pool: Pool, tie: TieId) {
  pool.set_in_service(tie, false)
  source = pool.source_on(tie) else return
  moving = copy pool.destinations_fed_by(tie)
  for destination in moving {
    pool.release(destination)
    Console.print("Switch {pool.destinations.at(destination).name} away")
  }

  // One refusal mustn't stop the rest, since another destination may have a spare way.
  for destination in moving {
    request(edit pool, source, destination) catch refusal {
      Console.print("{pool.destinations.at(destination).name} is left dark: {refusal}")
    }
  }
}
```

## After a restart
The frames hold their crosspoints when your software restarts, but the pool stores nothing, so a new one takes every tie for free and in service. Describe the plant, set the on-air and out-of-service marks again, record each live route, take each tie of a refused record out of service, and only then take requests. One that comes sooner could switch a tie that feeds the air, or hand out a bad one.

```stet
import plant/tielines { DestinationId, Pool, SourceId, TieId }

data LiveRoute { source: SourceId, destination: DestinationId, ties: List<TieId> }

fn take_up(edit pool: Pool, routes: [LiveRoute]) {
  for route in routes {
    pool.record(route.source, route.destination, route.ties) catch refusal {
      name = pool.destinations.get(route.destination)?.name else "an unknown destination"
      Console.print("An engineer has to deal with the route to {name}: {refusal}")

      // The pool doesn't know that these ties are live, so keep every request off them.
      for tie in route.ties {
        if pool.ties.has(tie) { pool.set_in_service(tie, false) }
      }
    }
  }
}

fn main() {
  // Describe the plant, in the same order as before.
  var pool = Pool.new()
  studio = pool.add_frame("Studio")
  control = pool.add_frame("Control")
  tie_1 = pool.add_tie("TIE 1", from: studio, to: control)
  tie_2 = pool.add_tie("TIE 2", from: studio, to: control)
  tie_3 = pool.add_tie("TIE 3", from: studio, to: control)
  camera = pool.add_source("CAM 4", studio)
  news = pool.add_source("NEWS", studio)
  bars = pool.add_source("BARS", control)
  program = pool.add_destination("PROGRAM", control)
  monitor_1 = pool.add_destination("MON 1", control)
  monitor_2 = pool.add_destination("MON 2", control)

  // Set the marks, and record what the frames are doing. There's nothing to switch.
  pool.set_on_air(program, true)
  pool.set_in_service(tie_3, false)
  take_up(edit pool, [
    LiveRoute { source: news, destination: monitor_1, ties: [tie_2] },
    LiveRoute { source: camera, destination: program, ties: [tie_1] },
    LiveRoute { source: bars, destination: monitor_2, ties: [] },
  ])

  // Now take requests. This one shares TIE 2, and leaves PROGRAM's tie alone.
  if pool.route(news, monitor_2) is [:reused(tie)] {
    Console.print("Connect to {pool.ties.at(tie).name}, which has the news")
  }
}
```

`record` never chooses a tie, and isn't an override. It takes no notice of whether a tie is in service. A recorded route is then like any other, and recording it again changes nothing. Any other record is refused for the first of these that's true:

| Refusal | When |
|-|-|
| `:unknown_source`, then `:unknown_destination` | The pool has no such id. |
| `:unsuitable_tie` | The ties aren't a way from the source's frame to the destination's. Only a route within one frame has none. |
| `:destination_has_another_route` | The destination already shows another source, or this one by another way. |
| `:tie_has_another_source` | Either tie carries another source. |
| `:source_has_another_tie` | The second tie carries this source, but another first tie feeds it. |

Routes that the frames really hold, each on a way, are all accepted, in any order, even if they put one source on several ties. A route of three ties, patched by hand, is refused as unsuitable.

The pool doesn't know of a route that it refused, and would give its ties to another source. That's why `take_up` takes each of them out of service. **Leave them out until an engineer has dealt with that route,** even if a saved mark says that one is in service, or the pool says that it's free. Routing its destination is no substitute, since that may fail, or switch a tie of another refused route.

A destination that's connected to a tie with no source has no route to record. Switch it away before you take requests, or it'll show whatever that tie carries next.

## The override
`seize` does what `route` would, but where that finds no free tie, it takes ties that are in use. Switching one blacks out all the other destinations that it feeds, near or far. It picks the way that blacks out the fewest on-air destinations, then the fewest in all, and then goes by a request's order. It passes over a tie that's out of service, even if the ways that are left black out the air. It returns the route, and the destinations that lost their picture. Any tie that then feeds nobody is free.

The engineer may name one or two ties to sacrifice, in either order. Each has to be in service and on some way for the request, or the call fails with `:unsuitable_tie`. The override then chooses in the same manner, but only among those ties and what `route` may use, and fails with `:no_free_tie` if they aren't enough. So where both ties of a way are busy, name both, even if they feed the same destinations.

```stet
seizure = pool.seize(news, monitor)
for lost in seizure.lost { Console.print("{pool.destinations.at(lost).name} lost its picture") }
```

Switch those destinations away first, or they'll show the tie's new source.

To ban the override, put one of these lines in the `limits` block of your program's package.stet. Code that breaks it won't build. The second line limits who calls `seize` itself, so any module can still call what src/emergency makes `pub`.

    nobody may use plant/tielines.Pool.seize
    only src/emergency may use plant/tielines.Pool.seize

A ban doesn't stop a call that names the on-air destination itself. `release`, `route` and `set_on_air` may still darken it, change its source or unmark it, and its ties may then go to another source. So check who may make those calls.

`seize` is also a `restricted fn`. So a function that has a `uses` list has to name `Pool.seize` in it, and another package can only call it if you grant that package `may use tielines.Pool.seize`.

## What's proved
These hold for a plant of any size, and any order of calls. A *request* is a call of `route` or `seize`.

**Ties and pictures**
- A tie carries at most one source, and it's free exactly when it feeds no destination.
- Every picture comes from the destination's own frame, or by an unbroken way of one or two ties from the source's frame, each of which carries that source.
- A second tie is fed by one first tie.
- No method but `seize` switches a tie that feeds an on-air destination, to another source or another first tie, or changes the picture of a destination that it doesn't name.
- Only `set_on_air` changes a destination's mark, and only `set_in_service` a tie's.

**Every request**
- If it succeeds, the destination shows the source. The route lists the destination's ties in order. Each is reused exactly if it already carried the source, by this route's first tie, and a reused one never follows a fresh one.
- It gets no fresh tie while it could share a whole way that's in service, or beside a first tie in service that carries its source.
- It doesn't switch a tie that's in use while one between the same two frames is free and in service.
- It never switches a tie that's out of service, or puts another destination on it.

**Which way a request takes**
- `route` succeeds exactly when the source is in the destination's frame, the destination already shows it, or there's a way in service of ties that `route` may take. It may take a tie that carries the source by that way's first tie, a free one, or one that feeds only this destination while it's off air.
- So while any way is all free and in service, `route` succeeds and `seize` blacks nobody out, whatever other ties carry.
- A destination that already shows the source stays on its ties. Otherwise `route` takes the best of those ways, by steps 1 to 3 in "Through a hub".
- With no tie named, `seize` succeeds exactly when `route` would, or any way is all in service. With ties named, each has to be in service and on a way, and only ways made of those ties and what `route` may take count.
- If `route` would have worked, `seize` blacks nobody out, and chooses by the same three steps. Otherwise, of the ways in service that count, it takes the one that blacks out the fewest on-air destinations, then the fewest in all, and then goes by those steps.
- `seize` returns every destination that lost its picture, once, and no other. Each was on a tie that it switched, and it leaves the rest alone.

**The other calls**
- `record` is refused exactly as the table in "After a restart" says, in that order. Otherwise the destination then shows the source by the ties that were named. It never changes a picture that the pool already has, or the source on a tie in use, and recording a route again changes nothing.
- Any routes that the frames could really hold together, each on a way, can all be recorded in a new pool, in any order. So can one pool's routes, in a new pool that has the same equipment and ids.
- `set_in_service` succeeds exactly when the tie is known, and changes only that tie's mark. Repeating it changes nothing. An unknown tie isn't in service.
- `ties_for` lists exactly the ties that are on a way, each once.
- Equipment is accepted exactly when its frames are known, and for a tie, different. It gets a new id and is recorded as it was described, and no later call removes, renames or moves it. A new tie is free and in service, and a new destination is dark and off air.
- A refused call changes nothing, and the reason that it gives is true.
- Every call into the package ends, and none panics.

**Where the proofs stop**
- They cover only the pool's own records. They don't show that your software switches what it's told to, that the marks match what's really on air, or that an id came from this pool. A live route that wasn't recorded has no protection, and one whose record was refused has only the marks that you put on its ties.
- A method that's added to Pool later is held to the rules under "Ties and pictures". That its refusals are true, and change nothing, would need a proof of its own.
- They cover Pool's methods, and not plain functions. One that calls the pool's own `connect` or `disconnect` doesn't compile, but that none edits a pool some other way is only tested.
- They assume that memory doesn't run out, and that Stet's `idmap` keeps its own claims.

## What's only tested
- That among equally good ways the one with the earliest added ties is taken, the order of `ties_for`, and which reason a call other than `record` gives when several are true. These are compared with a plain model, in a small plant, in random ones that grow while routes are live, and in random meshes of frames, both with every tie in service and with ties going out and coming back (tests/agreement.tests).
- That switching the frames as each answer says gives every destination the picture that the pool has for it, by the very ties that it names (tests/switching.tests).
- The steps for a bad cable and for a restart, as they're printed above, in random plants and on frames that are patched at random (tests/readme.tests).
- That a restarted pool answers every later call as the old one would, apart from the order of a tie's destinations or the lost ones. Random plants are restarted as they run, with their routes and marks shuffled (tests/restart.tests).
- That no public function edits or returns a pool, except `Pool.new` and Pool's methods on `edit self` (test/only_methods.sh).
- That an ordinary request averages under a millisecond in the plant of 16 frames, even when every tie is busy or out of service, and when it shares a way with 30,000 others (test/speed.sh).
- The words of each refusal (tests/refusals.tests).
- That a program which says `must not panic` and `must terminate` can call every function, and be released (test/no_panic.sh). Such a program should look equipment up by `get`, and not by `at` as the examples do.
- That a program which bans the override, or keeps it to one module, can't call it elsewhere (test/ban.sh).
- That a `uses` list has to name the override, and that another package needs a grant for it (test/restricted.sh).

No rule is left to a check at run time. The times above were measured by hand, mostly with bench/main.stet, and no test holds any but that millisecond.
