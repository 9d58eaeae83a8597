// The lemma behind the claims in assessment.stet.
part of assessment

proof fn layer_carries_on(
  policy: Policy,
  old_book: Logbook,
  was: Outlook,
  then: WallTime,
  new_book: Logbook,
  outlooks: [Outlook],
  now: WallTime,
) {
  require then <= now
  require new_book.follows(old_book, then)

  require any _, entries in old_book.by_layer { entries.is_summed_up_by(was.layer, then) }
  require was.layer.has_life(policy, was.life, then)
  require every one in outlooks { one.layer.has_life(policy, one.life, now) }

  require every _, entries in new_book.by_layer {
    if entries.has_started(now) {
      any one in outlooks { entries.is_summed_up_by(one.layer, now) }
    }
  }

  claim any one in outlooks {
    is_same_layer(old_book, was.layer, new_book, one.layer) and one.life.used >= was.life.used
  }

  if old_book.by_layer.entry_list()
          .first_where(entry => entry.value.is_summed_up_by(was.layer, then))
        is some(entry)
      and new_book.by_layer.get(entry.key) is some(new_rows) {
    prove entry.value.has_started(then)
    prove new_rows.follows(entry.value, then)
    if outlooks.first_where(one => new_rows.is_summed_up_by(one.layer, now)) is some(one) {
      new_rows_give_no_life_back(policy, entry.value, was.layer, then, new_rows, one.layer, now)
    }
  }
}
