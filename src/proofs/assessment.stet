// The lemma behind the claims in assessment.stet.
part of assessment

proof fn layer_carries_on(
  policy: Policy,
  old_book: Logbook,
  was: Outlook,
  then: WallTime,
  new_book: Logbook,
  outlooks: [Outlook],
  now: WallTime,
) {
  require then <= now
  require new_book.follows(old_book, then)

  require any _, history in old_book.by_layer { history.is_summed_up_by(was.layer, then) }
  require was.layer.has_life(policy, was.life, then)
  require every one in outlooks { one.layer.has_life(policy, one.life, now) }

  require every _, history in new_book.by_layer {
    if history.has_started(now) {
      any one in outlooks { history.is_summed_up_by(one.layer, now) }
    }
  }

  claim any one in outlooks {
    is_same_layer(old_book, was.layer, new_book, one.layer) and one.life.used >= was.life.used
  }

  if old_book.by_layer.entry_list()
          .first_where(filed => filed.value.is_summed_up_by(was.layer, then))
        is some(filed)
      and new_book.by_layer.get(filed.key) is some(new_history) {
    prove filed.value.has_started(then)
    prove new_history.follows(filed.value, then)
    if outlooks.first_where(one => new_history.is_summed_up_by(one.layer, now)) is some(one) {
      new_rows_give_no_life_back(policy, filed.value, was.layer, then, new_history, one.layer, now)
    }
  }
}
