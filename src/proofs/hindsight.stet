// Lemmas that tie the search for remedies to the table of weights.
part of hindsight

proof fn filtering_early_changes_nothing(household: Household, log: [Event], minute: Minute) {
  claim log
      .filter(event => event.minute < minute and event.reaches(household))
      .filter(event => event.reaches(household))
    == log.filter(event => event.minute < minute).filter(event => event.reaches(household))
}

proof fn everything_is_enough(
  household: Household,
  known: Mind,
  remedies: [Remedy],
  minute: Minute,
) {
  require remedies.has(:warning_visit),
    remedies.has(:livestock_moved),
    remedies.has(:word_of_relatives)
  require every id in household.trusts {
    remedies.has(:neighbor_leaving(Neighbor { household: id }))
  }

  claim if can_be_persuaded(household, minute) { is_enough(household, known, remedies, minute) }
}

proof fn remedies_add_up(
  household: Household,
  known: [Event],
  remedies: [Remedy],
  minute: Minute,
  news: [Event],
) {
  require news == known + remedies.map(remedy => Event { minute, what: remedy.imagined(household) })
  require news.size <= 1 << 48

  claim is_persuaded(household, news)
    == is_enough(household, mind_of(household, known), remedies, minute)

  (was, now) = (mind_of(household, known), mind_of(household, news))

  // The news is what was known, and then an event for each remedy.
  prove every at, event in known { news[at] == event }
  prove every at, remedy in remedies {
    news[known.size + at] == Event { minute, what: remedy.imagined(household) }
  }

  prove flags_in(hour_of(minute)) == flags_at(minute)

  // The warning is now the stronger of the old one and the remedies'.
  prove now.warning >= was.warning
  prove now.warning >= warning_from(household, remedies, minute)

  // And it's no stronger than that.
  prove now.warning <= max(was.warning, warning_from(household, remedies, minute))

  // Each of the other weights changes just as its remedies say.
  prove now.is_livestock_safe == (was.is_livestock_safe or remedies.has(:livestock_moved))
  prove now.knows_relatives_left == has_word(household, was, remedies)
  prove every id in household.trusts {
    now.trusted_gone.has(id) == is_seen_to_go(id, was, remedies)
  }

  prove now.trusted_gone.size == household.trusts.count(id => is_seen_to_go(id, was, remedies))
}
