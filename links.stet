// The links from each destination to its source and its ties. Only `connect` and `disconnect`
// change them.
part of tielines

fn Pool.connect(edit self, source: SourceId, destination: DestinationId, way: [TieId]) {
  proved require @is_way(source, destination, way)

  // Whoever else is on these ties shows this source, by the same first tie.
  proved require every tie in way {
    every other: DestinationId {
      if other != destination and @feeds(tie, other) {
        @source_at(other) == source and @first_ties.owner_of(other) == way.first()
      }
    }
  }

  claim @has_plant_of(old self) and @has_route(source, destination, way)
  claim every other: DestinationId { other == destination or @is_undisturbed(other, old self) }

  @pictures.put(source, destination)
  link(edit @first_ties, way.get(0), destination)
  link(edit @second_ties, way.get(1), destination)
}

fn link(edit links: Groups<Tie, Destination>, tie: TieId?, destination: DestinationId) {
  if tie is some(owner) {
    links.put(owner, destination)
  } else {
    _ = links.remove_member(destination)
  }
}

fn Pool.disconnect(edit self, destinations: [DestinationId]) {
  claim @has_blacked_out(destinations, old self)

  for at, destination in destinations {
    invariant @has_blacked_out(destinations[..at], old self)

    _ = @pictures.remove_member(destination)
    _ = @first_ties.remove_member(destination)
    _ = @second_ties.remove_member(destination)
  }
}

fn Pool.is_fed_by(self, destination: DestinationId, tie: TieId) -> Bool {
  claim result == @feeds(tie, destination)

  @first_ties.owner_of(destination) == tie or @second_ties.owner_of(destination) == tie
}

// Returns the first tie of the routes that use this one, which may be itself, or none if it's free.
fn Pool.first_tie_of(self, tie: TieId) -> TieId? {
  claim every fed: DestinationId {
    if @feeds(tie, fed) { result is not none and result == @first_ties.owner_of(fed) }
  }

  claim (result is none) == @feeds_nothing(tie)

  @first_ties.owner_of(try @destinations_fed_by(tie).first())
}
