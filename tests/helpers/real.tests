// Has the real pool take the same steps as the model, so that the two can be compared.
import idmap { Id }
import tielines { DestinationId, FrameId, Pool, Refusal, Route, SourceId, TieId }
import ./model { Model }
import ./plants { unknown }
import ./step { Answer, ModelLeg, Step }

// The real pool, with the id that each of the model's numbers stands for.
pub data Real {
  pool: Pool = Pool.new(),
  frames: List<FrameId> = [],
  sources: List<SourceId> = [],
  destinations: List<DestinationId> = [],
  ties: List<TieId> = [],
}

// What the pool answered, in its own ids.
pub type Outcome = done | routed(Route, List<DestinationId>) | refused(Refusal)

// Takes the step, and answers in the model's numbers.
pub fn Real.apply(edit self, step: Step) -> Answer {
  match @outcome_of(step) {
    :done => :done
    :refused(refusal) => :refused(refusal)
    :routed(route, lost) => {
      legs = route.map(leg => {
        ModelLeg { tie: number_of(@ties, leg.tie()), is_fresh: leg is :fresh(_) }
      })

      :routed(legs, lost.map(id => number_of(@destinations, id)).sorted())
    }
  }
}

// Takes the step, and answers in the pool's ids.
pub fn Real.outcome_of(edit self, step: Step) -> Outcome {
  @call(step) catch refusal { Outcome.refused(refusal) }
}

fn Real.call(edit self, step: Step) -> Outcome {
  match step {
    :add_frame => @frames.push(@pool.add_frame(""))
    :add_source(frame) => @sources.push(@pool.add_source("", id_of(@frames, frame)))
    :add_destination(frame) => @destinations.push(@pool.add_destination("", id_of(@frames, frame)))
    :add_tie(from, to) => @ties.push(@pool.add_tie("", id_of(@frames, from), id_of(@frames, to)))
    :route(source, destination) => {
      route = @pool.route(id_of(@sources, source), id_of(@destinations, destination))
      return :routed(route, [])
    }
    :record(source, destination, named) => {
      through = named.map(n => id_of(@ties, n))
      @pool.record(id_of(@sources, source), id_of(@destinations, destination), through)
    }
    :seize(source, destination, a, b) => {
      (first, second) = (a.map(n => id_of(@ties, n)), b.map(n => id_of(@ties, n)))
      seizure =
        @pool.seize(id_of(@sources, source), id_of(@destinations, destination), first, second)
      return :routed(seizure.route, seizure.lost)
    }
    :release(destination) => @pool.release(id_of(@destinations, destination))
    :set_on_air(n, is_on_air) => @pool.set_on_air(id_of(@destinations, n), is_on_air)
    :set_in_service(n, is_in_service) => @pool.set_in_service(id_of(@ties, n), is_in_service)
  }

  :done
}

pub fn number_of<T: Equal>(ids: [T], id: T) -> Size {
  ids.find(id) else panic("the pool made up an id")
}

fn id_of<T>(ids: [Id<T>], number: Size) -> Id<T> { ids.get(number) else unknown() }

pub fn expect_same_state(real: Real, model: Model) {
  expect real.pool.frames.ids() == real.frames and real.pool.sources.ids() == real.sources
  expect real.pool.destinations.ids() == real.destinations and real.pool.ties.ids() == real.ties

  for n, tie in real.ties {
    expect real.pool.source_on(tie) == model.ties[n].source.map(source => real.sources[source])
    expect real.pool.is_free(tie) == model.ties[n].fed.is_empty()
    expect real.pool.is_in_service(tie) == not model.ties[n].is_out
    fed = real.pool.destinations_fed_by(tie).map(id => number_of(real.destinations, id))
    expect fed.sorted() == model.ties[n].fed.sorted()
  }

  for n, destination in real.destinations {
    expect real.pool.ties_feeding(destination) == model.ways[n].map(at => real.ties[at])
    expect real.pool.source_at(destination) == model.pictures[n].map(at => real.sources[at])
    expect real.pool.is_on_air(destination) == model.on_air[n]
  }
}
