# tielines

This Stet package picks tie lines between the routing frames of a broadcast plant. An operator asks for a camera on a monitor in another frame, and doesn't care which cable carries it. The package reuses a tie that already has that camera, takes a free one otherwise, and refuses if there's none. It only decides and keeps track, and your control software does the switching.

## Its words
- A **frame** is one router. It can connect any of its inputs to any of its outputs.
- A **source**, such as a camera, is an input of a frame. A **destination**, such as a monitor, is an output. A destination with no picture is **dark**, and one that's being broadcast is marked **on air**.
- A **tie** is a cable that takes one picture from one frame to another, in one direction. It's **free** while it feeds no destination, and **in service** unless you've marked it as bad.
- A **way** from one frame to another is one tie, or two end to end through a third frame, which is called a **hub**. It's never three.
- A **route** brings a source to a destination by a way. Each of its ties is either **reused**, since it already has the source, or **fresh**, which means that you have to switch it.
- The **pool** holds the plant and its routes. A **request** asks it for a route, by calling `route` or the emergency **override**, `seize`.

## Routing a source
Add the package to your program with `stet add PATH/TO/THIS/FOLDER plant/tielines`. It needs no grants. Put this in src/main.stet, and run it with `stet run`.

```stet
import plant/tielines { DestinationId, Pool, SourceId }

// Asks for a route, and prints what to switch.
fn request(edit pool: Pool, source: SourceId, destination: DestinationId) {
  var input = pool.sources.at(source).name
  for leg in pool.route(source, destination) {
    tie = pool.ties.at(leg.tie())
    if leg is :fresh(_) {
      Console.print("In {pool.frames.at(tie.from).name}, connect {input} to {tie.name}")
    }

    input = tie.name
  }

  output = pool.destinations.at(destination)
  Console.print("In {pool.frames.at(output.frame).name}, connect {input} to {output.name}")
}

fn main() {
  var pool = Pool.new()
  studio = pool.add_frame("Studio")
  hub = pool.add_frame("Hub")
  control = pool.add_frame("Control")
  _ = pool.add_tie("UP 1", from: studio, to: hub)
  _ = pool.add_tie("DOWN 1", from: hub, to: control)
  camera = pool.add_source("CAM 4", studio)
  news = pool.add_source("NEWS", studio)
  program = pool.add_destination("PROGRAM", control)
  recorder = pool.add_destination("REC", hub)
  pool.set_on_air(program, true)

  request(edit pool, camera, program)
  request(edit pool, camera, recorder)
  request(edit pool, news, recorder) catch refusal { Console.print("Refused: {refusal}") }
}
```

It prints this:

```text
In Studio, connect CAM 4 to UP 1
In Hub, connect UP 1 to DOWN 1
In Control, connect DOWN 1 to PROGRAM
In Hub, connect UP 1 to REC
Refused: every way between the two frames needs a tie that's in use or out of service
```

PROGRAM needs a switch in all three frames. REC then reuses UP 1, and needs only one. The news is refused because PROGRAM still needs UP 1, so REC keeps the camera. demo/main.stet plays a longer shift, with an emergency in it.

## The calls
| Call | What it does |
|-|-|
| `add_frame`, `add_source`, `add_destination`, `add_tie` | These describe the plant, at any time, and return ids. Nothing can be removed. |
| `route(source, destination)` | It replaces the destination's picture, and returns a `Route`, which has a leg for each tie in order from the source, or none within one frame. It fails with `:frames_not_joined` if the plant has no way at all, and with `:no_free_tie` if it may use none. |
| `release(destination)` | It takes the picture away. A tie is freed when its last destination lets go. |
| `set_on_air(destination, is_on_air)` | It marks the destination as on air or off air. |
| `seize`, `set_in_service`, `record` | These are for an emergency, a bad cable and a restart, which each have a section below. |
| `source_at`, `ties_feeding`, `is_on_air` | These tell you about a destination. Its ties are in order from the source. |
| `source_on`, `destinations_fed_by`, `is_free`, `is_in_service` | These tell you about a tie. |
| `ties_for(source, destination)` | It lists the ties on any way for that route, in the order they were added, even if they're in use or out of service. |
| `frames`, `sources`, `destinations`, `ties` | These are the equipment, as read-only `IdMap`s. |

**Carry out each call's switching before you make the next call.** That includes `release`. Switch the destination away, or it'll show whatever its old tie carries next.

**Use an id only with the pool that gave it out.** One from another pool, or from before a restart, may mean other equipment, and nothing catches that.

## Which way a request takes
`route` may use a tie in service that already carries the source, one that's free, or one that its destination has to itself while off air. A tie out of a hub can be reused only along with the tie that feeds it.

Of the ways that it may use, it takes the one that:
1. switches the fewest ties;
2. then has fewer ties;
3. then switches the fewest that are in use;
4. then has the earliest added first tie, and then second.

A destination that already shows the source stays as it is, and no other route is moved to make room.

## The override
`seize(source, destination)` does what `route` would, but where that finds no free tie, it takes ties that are in use, even if they feed the air. Switching one blacks out every other destination that it feeds, in whatever frame. The override picks the way that blacks out the fewest on-air destinations, then the fewest in all, and then goes by the order above. It returns the route, and the destinations that lost their picture. Switch those away first, or they'll show the new source.

```stet
seizure = pool.seize(news, recorder)
for lost in seizure.lost { Console.print("{pool.destinations.at(lost).name} lost its picture") }
```

The engineer may name one or two ties to sacrifice, in either order, as `seize(source, destination, sacrifice, second_sacrifice)`. Each has to be in service and on some way for the request, or the call fails with `:unsuitable_tie`. The override then chooses only among those ties and what `route` may use, and fails with `:no_free_tie` if they aren't enough. So where both ties of a way are busy, name both.

To ban the override, or keep it to one module, put one of these lines in the `limits` block of your package.stet. Code that breaks it won't build.

    nobody may use plant/tielines.Pool.seize
    only src/emergency may use plant/tielines.Pool.seize

**A ban doesn't stop a call that names the on-air destination itself.** `release`, `route` and `set_on_air` may still darken it, change its source or unmark it, and its ties may then go to another source. So check who may make those calls. With the second line, any module can also still call what src/emergency makes `pub`.

A function that has a `uses` list has to name `Pool.seize` in it to call the override, and another package needs the grant `may use tielines.Pool.seize`.

## A bad cable
`set_in_service(tie, false)` keeps every request off a tie, even the override, until `set_in_service(tie, true)` puts it back. Neither call moves a route. To move the routes that are already on a bad tie, release all of its destinations, and then route each again with `request`, above. One that can't get another way is left dark, even on air, and is reported.

```stet
fn move_off(edit pool: Pool, tie: TieId) {
  pool.set_in_service(tie, false)
  source = pool.source_on(tie) else return
  moving = copy pool.destinations_fed_by(tie)
  for destination in moving {
    pool.release(destination)
    Console.print("Switch {pool.destinations.at(destination).name} away")
  }

  // One refusal mustn't stop the rest, since another destination may have a spare way.
  for destination in moving {
    request(edit pool, source, destination) catch refusal {
      Console.print("{pool.destinations.at(destination).name} is left dark: {refusal}")
    }
  }
}
```

## After a restart
The frames stay switched when your software restarts, but a new pool takes every tie for free and in service. A request that came too soon could switch a tie that feeds the air, or hand out a bad one. So do all of this first:
1. Describe the plant, in the same order as before.
2. Set the on-air and out-of-service marks again.
3. Pass every live route to `take_up`, below.
4. Switch away each destination that's connected to a tie with no source. It has no route to record, and would show whatever that tie carries next.

```stet
data LiveRoute { source: SourceId, destination: DestinationId, ties: List<TieId> }

fn take_up(edit pool: Pool, routes: [LiveRoute]) {
  for route in routes {
    pool.record(route.source, route.destination, route.ties) catch refusal {
      name = pool.destinations.get(route.destination)?.name else "an unknown destination"
      Console.print("An engineer has to deal with the route to {name}: {refusal}")

      // The pool doesn't know that these ties are live, so keep every request off them.
      for tie in route.ties {
        if pool.ties.has(tie) { pool.set_in_service(tie, false) }
      }
    }
  }
}
```

`record(source, destination, through)` tells the pool of a route that's already switched, so there's nothing to switch. `through` lists its ties in order from the source, in service or not, and is `[]` within one frame. The route is then like any other, and recording it again changes nothing. Any other record is refused for the first of these that's true:

| Refusal | When |
|-|-|
| `:unknown_source`, then `:unknown_destination` | The pool has no such id. |
| `:unsuitable_tie` | The ties aren't a way from the source's frame to the destination's, as when three were patched by hand. |
| `:destination_has_another_route` | The destination already shows another source, or this one by another way. |
| `:tie_has_another_source` | Either tie carries another source. |
| `:source_has_another_tie` | The second tie carries this source, but another first tie feeds it. |

The pool doesn't know of a route that it refused, and would give its ties to another source. That's why `take_up` takes each of them out of service. **Leave them out until an engineer has dealt with that route,** even if a saved mark says that one is in service, or the pool says that it's free. Routing its destination is no substitute, since that may fail, or switch a tie of another refused route.

## What's proved
The compiler proves these four rules, for a plant of any size and any order of calls.
1. **A tie carries at most one source,** and it's free exactly when it feeds no destination.
2. **A request reuses ties before it takes fresh ones.** If a way in service already brings the source to the destination's frame, the request gets no fresh tie. If a tie in service already carries it from its own frame to a hub, the request gets no fresh tie into that hub.
3. **Only the override switches a tie that feeds the air.**
4. **The override returns every destination that lost its picture,** once, and no other.

It proves these too:
- Every picture from another frame comes by an unbroken way, and a tie out of a hub is fed by just one tie into it.
- `route` succeeds exactly when the source is in the destination's frame, the destination already shows it, or there's a way that it may use. A way that's all free and in service is always enough. It chooses by steps 1 to 3 above, and so does the override among ways that do equal harm.
- A request that succeeds gives the destination its source, and says truly which ties are fresh. It never switches a busy tie while one between the same two frames is free and in service.
- The override blacks nobody out if `route` would have worked, and otherwise does the least harm that it can, as described above. With no tie named, it succeeds whenever `route` would, or any way is all in service.
- No call changes the picture of a destination that it doesn't name, except for those that the override returns.
- No request switches a tie that's out of service, or puts another destination on it. Only `set_in_service` and `set_on_air` change a mark.
- `record` is refused exactly as its table says, and never changes a picture that the pool already has. A new pool accepts, in any order, any routes that the frames could really hold together, so long as each is on a way.
- `ties_for` lists exactly the ties that are on a way, each once.
- Equipment is accepted exactly when its frames are known, and for a tie, different. It stays as it was described. A new tie is free and in service, and a new destination is dark and off air.
- A refused call changes nothing, and the reason that it gives is true. Every call ends, and none panics.

The proofs cover only the pool's own records. They don't show that your software switches what it's told to, that the marks match what's really on air, or that an id came from this pool. A live route that wasn't recorded has no protection. They also assume that memory doesn't run out, and that Stet's `idmap` keeps its own claims. No rule is left to a check at run time. A method that's added later is held to the rules about ties, pictures and marks, but its refusals would need a proof of their own.

## What's only tested
- A plain model checks step 4 among equally good ways, the order of `ties_for`, and which reason a call other than `record` gives when several are true (tests/agreement.tests). The words of each refusal are checked too (tests/refusals.tests).
- Switching simulated frames as each answer says gives every destination its picture (tests/switching.tests).
- A restarted pool answers as the old one would, apart from the order in which it lists destinations (tests/restart.tests).
- The first example prints what's shown (test/example.sh), and the steps for a bad cable and a restart work as they're printed (tests/readme.tests).
- A ban, a `uses` list and a missing grant each stop the override (test/ban.sh and test/restricted.sh).
- No public function but the pool's own methods can change a pool, which matters because the proofs cover only those (test/only_methods.sh).
- A program that says `must not panic` and `must terminate` can make every call (test/no_panic.sh). It should look equipment up by `get`, and not by `at` as the examples do.
- An ordinary request averages under a millisecond, with 16 frames and 32 ties from each to each, or on a way that 30,000 destinations share (test/speed.sh).

## Speed
These times were measured by hand, mostly with bench/main.stet. In that plant of 16 frames, a request takes about 5 µs. With every tie busy, a refusal takes about 50 µs, and an override about 3 ms. The override's time and memory grow with the ties into a hub times the ties out of it, so 256 of each take about 12 ms, and 2,560 of each take 0.75 s and 400 MB.
