// Why a record changes the source on no tie that's in use.
part of tielines

proof fn Pool.keeps_sources(self, before: Pool) {
  require every each: DestinationId { before.is_dark(each) or @is_undisturbed(each, before) }
  claim every tie: TieId {
    before.feeds_nothing(tie) or @source_on(tie) == before.source_on(tie)
  }
}
