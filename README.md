# tielines

A Stet package that picks tie lines between the routing frames of a broadcast plant. It reuses a tie that already carries the wanted source, takes a free one otherwise, and fails when there's none. Only the override, `seize`, can take a tie that feeds the air. The pool decides and keeps track, and your control software switches the crosspoints.

Add it to your program with `stet add PATH/TO/THIS/FOLDER plant/tielines`. It needs no grants.

```stet
import plant/tielines { Pool }

fn main() {
  var pool = Pool.new()
  studio = pool.add_frame("Studio")
  control = pool.add_frame("Control")
  _ = pool.add_tie("TIE 1", from: studio, to: control)
  camera = pool.add_source("CAM 4", studio)
  news = pool.add_source("NEWS", studio)
  program = pool.add_destination("PROGRAM", control)
  monitor = pool.add_destination("MON 1", control)
  pool.set_on_air(program, true)

  for destination in [program, monitor] {
    for leg in pool.route(camera, destination) {
      match leg {
        :fresh(tie) => Console.print("Put the camera on {pool.ties.at(tie).name}, and connect to that")
        :reused(tie) => Console.print("Connect to {pool.ties.at(tie).name}, which has the camera")
      }
    }
  }

  // The only tie feeds the air, so this is refused, and the monitor keeps the camera.
  _ = pool.route(news, monitor) catch refusal { Console.print("Refused: {refusal}") }
}
```

demo/main.stet plays a longer shift, with an emergency in it.

| Call | What it does |
|-|-|
| `add_frame`, `add_source`, `add_destination`, `add_tie` | Describe the plant, at any time, and return ids. A tie runs one way. Use an id only with the pool that gave it out. |
| `route(source, destination)` | Replaces the destination's picture, and returns a `Route` that says what to switch. It fails with `:no_free_tie`, with `:frames_not_joined` if no tie runs that way, or for an unknown id. |
| `record(source, destination, through)` | Takes up a route that's already switched, by the tie `through`, or by `none` within one frame. See "After a restart". |
| `release(destination)` | Takes its picture away. A tie is freed when its last destination lets go. |
| `set_on_air(destination, is_on_air)` | Marks it as on air or off air. |
| `seize(source, destination, sacrifice)` | The override, below. `sacrifice` is optional. |
| `source_at`, `ties_feeding`, `is_on_air` | Tell you about a destination. |
| `source_on`, `destinations_fed_by`, `is_free` | Tell you about a tie. |
| `ties_for(source, destination)` | Lists the ties that could carry a route, in use or not. |
| `frames`, `sources`, `destinations`, `ties` | The equipment, as read-only `IdMap`s. |

Carry out each call's switching before you make the next call. That includes `release`: switch the destination away, or it'll show whatever its old tie carries next.

A request or a record looks at every tie, which takes about 30 µs in a plant with 7,680 of them. A refusal or an override takes two or three times as long.

## After a restart
The frames hold their crosspoints when your software restarts, but the pool stores nothing, so a new one takes every tie for free. Describe the plant, record each live route and mark, and only then take requests. One that comes sooner could switch a tie that feeds the air.

```stet
import plant/tielines { Pool }

fn main() {
  // Describe the plant, in the same order as before.
  var pool = Pool.new()
  studio = pool.add_frame("Studio")
  control = pool.add_frame("Control")
  tie_1 = pool.add_tie("TIE 1", from: studio, to: control)
  tie_2 = pool.add_tie("TIE 2", from: studio, to: control)
  camera = pool.add_source("CAM 4", studio)
  news = pool.add_source("NEWS", studio)
  bars = pool.add_source("BARS", control)
  program = pool.add_destination("PROGRAM", control)
  monitor_1 = pool.add_destination("MON 1", control)
  monitor_2 = pool.add_destination("MON 2", control)

  // Record what the frames are doing, and the marks, in any order. There's nothing to switch.
  pool.record(news, monitor_1, [tie_2])
  pool.record(camera, program, [tie_1])
  pool.record(bars, monitor_2, [])
  pool.set_on_air(program, true)

  // Now take requests. This one shares TIE 2, and leaves PROGRAM's tie alone.
  if pool.route(news, monitor_2) is [:reused(tie)] {
    Console.print("Connect to {pool.ties.at(tie).name}, which has the news")
  }
}
```

`record` never chooses a tie, and isn't an override. A recorded route is then like any other, and recording it again changes nothing. Any other record is refused for the first of these that's true:

| Refusal | When |
|-|-|
| `:unknown_source`, then `:unknown_destination` | The pool has no such id. |
| `:unsuitable_tie` | The tie is unknown or doesn't run from the source's frame to the destination's, or none was named for two different frames. |
| `:destination_has_another_route` | The destination already shows another source, or this one by another tie. |
| `:tie_has_another_source` | The tie carries another source. |
| `:source_has_another_tie` | Another tie already carries this source to that frame. `route` can then move the destination there. |

The pool doesn't know of a route that it refused, and may give that route's tie to another source. So deal with each refusal before you take other requests. If the frames may have one source on two ties, record the on-air routes first, so that it's an off-air destination that has to move where there's a choice.

## The override
`seize` does what `route` would, but where that finds no free tie, it takes one that's in use. It picks the tie that blacks out the fewest on-air destinations, and then the fewest in all, unless the engineer names one as `sacrifice`. It returns the route, and the destinations that lost their picture.

```stet
seizure = pool.seize(news, monitor)
for lost in seizure.lost { Console.print("{pool.destinations.at(lost).name} lost its picture") }
```

Switch those destinations away first, or they'll show the tie's new source.

To ban the override, put one of these lines in the `limits` block of your program's package.stet. Code that breaks it won't build. The second line limits who calls `seize` itself, so any module can still call what src/emergency makes `pub`.

    nobody may use plant/tielines.Pool.seize
    only src/emergency may use plant/tielines.Pool.seize

A ban doesn't stop a call that names the on-air destination itself. `release`, `route` and `set_on_air` may still darken it, change its source or unmark it, and its tie may then go to another source. So check who may make those calls.

`seize` is also a `restricted fn`. So a function that has a `uses` list has to name `Pool.seize` in it, and another package can only call it if you grant that package `may use tielines.Pool.seize`.

## What's proved
These hold for a plant of any size, and any order of calls.
- A tie carries at most one source, and it's free exactly when it feeds no destination.
- Every picture comes from the destination's own frame, or by a tie that runs from the source's frame to the destination's.
- No request, with or without the override, gets a fresh tie while one already carries its source to that frame, or switches a tie that's in use while one between its frames is free.
- No method but `seize` reassigns a tie that feeds an on-air destination, or changes the picture of any destination but the one that it names. Only `set_on_air` changes a mark.
- `route` succeeds exactly when the source is local, or a tie between the two frames carries it, is free, or feeds only the off-air destination that's asking. That destination then shows the source. If it already did, it stays on its tie.
- `seize` succeeds exactly when the source is local or a tie runs between the two frames, or if it names a tie, when that one does. The destination then shows the source.
- `seize` returns every destination that lost its picture, once, and no other, and leaves the rest alone. It blacks nobody out if `route` would have worked. Otherwise it takes the tie that was named. If none was, no other tie would have blacked out fewer on-air destinations, or as few of those and fewer in all.
- `record` is refused exactly as the table above says, in that order. Otherwise the destination then shows the source by the tie that was named. It never changes a picture that the pool already has, or the source on a tie in use, and recording a route again changes nothing.
- A pool with the same equipment and ids as another, and no route that the other lacks, accepts a record of any of the other's routes. So they can all be recorded, in any order.
- Equipment is accepted exactly when its frames are known, and for a tie, different. It gets a new id and is recorded as it was described, and no later call removes, renames or moves it. A new tie is free, and a new destination is dark and off air.
- A refused call changes nothing, and the reason that it gives is true.
- Every call into the package ends, and none panics.

The proofs stop at the pool's own records. They don't show that your software switches what it's told to, that the marks match what's really on air, or that an id came from this pool. The rules about every call cover Pool's methods, including any that's added later. A plain function that calls the pool's own `connect` or `disconnect` doesn't compile, but that none edits a pool some other way is only tested. The proofs assume that memory doesn't run out, and that Stet's `idmap` keeps its own claims.

## What's only tested
- That among equally good ties the first one added is taken, the order of `ties_for`, and which reason a call other than `record` gives when several are true. These are compared with a plain model, in a small plant and in random ones that grow while routes are live (tests/model.tests).
- That a restarted pool answers every later call as the old one would, apart from the order of a tie's destinations or the lost ones. Random plants are restarted as they run, with their routes and marks shuffled (tests/model.tests).
- That no public function edits or returns a pool, except `Pool.new` and Pool's methods on `edit self` (test/only_methods.sh).
- The words of each refusal (tielines.tests).
- That a program which says `must not panic` and `must terminate` can call every function, and be released (test/no_panic.sh). Such a program should look equipment up by `get`, and not by `at` as the examples do.
- That a program which bans the override, or keeps it to one module, can't call it elsewhere (test/ban.sh).
- That a `uses` list has to name the override, and that another package needs a grant for it (test/restricted.sh).

No rule is left to a check at run time. The times above were measured by hand, and no test holds them.
