// Lemmas that tie `own_of`, which goes through a history in order, to facts about all of it.
part of promises

proof fn own_has_the_returns(name: [u8], sizes: [[u8]], history: [Bought]) {
  spec own = own_of(name, sizes, history)
  claim every bought in history {
    bought.garment != name or match (bought.outcome, sizes.find(bought.size)) {
      (:too_large, _) if bought.is_old => true
      (:too_small, some(position)) => position < max(own.low, own.floor)
      (:too_large, some(position)) => position > own.high
      (:too_small | :too_large, none) => own.has_unknown_return
      else => true
    }
  }
}

proof fn own_has_only_the_returns(name: [u8], sizes: [[u8]], history: [Bought]) {
  spec own = own_of(name, sizes, history)
  claim own.low == -1 or any bought in history {
    bought.garment == name
      and bought.outcome is :too_small
      and sizes.find(bought.size) == own.low - 1
  }

  claim own.floor == 0 or any bought in history {
    bought.garment == name
      and bought.outcome is :too_small
      and bought.is_old
      and sizes.find(bought.size) == own.floor - 1
  }

  claim own.high == sizes.size or any bought in history {
    bought.garment == name
      and bought.outcome is :too_large
      and not bought.is_old
      and sizes.find(bought.size) == own.high + 1
  }

  claim not own.has_unknown_return or any bought in history {
    bought.garment == name
      and (bought.outcome is :too_small or (bought.outcome is :too_large and not bought.is_old))
      and not sizes.has(bought.size)
  }
}

proof fn own_is_about_fit(name: [u8], sizes: [[u8]], history: [Bought]) {
  claim own_of(name, sizes, about_fit(history, name)) == own_of(name, sizes, history)
}

proof fn own_ignores_other_returns(name: [u8], sizes: [[u8]], history: [Bought]) {
  claim own_of(name, sizes, history.filter(bought => bought.outcome is not :other_return))
    == own_of(name, sizes, history)
}

proof fn own_ignores_another(name: [u8], sizes: [[u8]], history: [Bought], other: [u8]) {
  claim other == name
    or own_of(name, sizes, without(history, other)) == own_of(name, sizes, history)
}

proof fn recent_without_another(history: [Bought], other: [u8]) {
  claim recent(without(history, other)) == without(recent(history), other)
}

proof fn recent_without_other_returns(history: [Bought]) {
  claim recent(history.filter(bought => bought.outcome is not :other_return))
    == recent(history).filter(bought => bought.outcome is not :other_return)
}

proof fn kept_sizes_are_own(catalog: Catalog, history: [Bought], group: u32) {
  require every bought in history { not bought.is_old }
  claim every it in guides.kept_in(catalog, history, group) {
    name = catalog.names.all[it.garment]
    has_kept(history, name)
      and own_of(name, catalog.garments[it.garment].sizes(), history).kept.has(it.position)
  }

  if not history.is_empty() {
    kept_sizes_are_own(catalog, history[..history.size - 1], group)
  }
}

proof fn none_guides_itself(question: Question, name: [u8], garment: Garment) {
  require identical(question.catalog.garment(name), garment)
  require every bought in question.history { bought.garment == name }

  claim question.similar(name, garment) is none

  if garment.group is some(group) {
    spec history = recent(question.history)
    spec asked = question.catalog.names.all.find(name)
    spec kept = guides.kept_in(question.catalog, history, group)
    kept_sizes_are_own(question.catalog, history, group)
    prove every it in kept { asked == it.garment }
    prove guides.apart_from(guides.fitting(kept, question.catalog, history), asked).is_empty()
  }
}

proof fn kept_ignores_other_returns(catalog: Catalog, history: [Bought], group: u32) {
  claim guides.kept_in(
    catalog,
    history.filter(bought => bought.outcome is not :other_return),
    group,
  ) == guides.kept_in(catalog, history, group)
}

proof fn same_sizes_fit(kept: [Kept], catalog: Catalog, a: [Bought], b: [Bought]) {
  require every it in kept { it.still_fits(catalog, a) == it.still_fits(catalog, b) }
  claim guides.fitting(kept, catalog, a) == guides.fitting(kept, catalog, b)

  if not kept.is_empty() { same_sizes_fit(kept[..kept.size - 1], catalog, a, b) }
}

proof fn guides_ignore_other_returns(catalog: Catalog, history: [Bought], group: u32, asked: Int?) {
  spec rest = history.filter(bought => bought.outcome is not :other_return)
  claim guides.chosen(catalog, rest, group, asked) == guides.chosen(catalog, history, group, asked)

  kept_ignores_other_returns(catalog, history, group)
  prove every it in guides.kept_in(catalog, history, group) {
    it.still_fits(catalog, rest) == it.still_fits(catalog, history)
  } by {
    own_ignores_other_returns(
      catalog.names.all[it.garment],
      catalog.garments[it.garment].sizes(),
      history,
    )
  }

  same_sizes_fit(guides.kept_in(catalog, history, group), catalog, rest, history)
}

proof fn kept_ignores_another(catalog: Catalog, history: [Bought], group: u32, other: [u8]) {
  require catalog.garment(other)?.group != group or not has_kept(history, other)
  claim guides.kept_in(catalog, without(history, other), group)
    == guides.kept_in(catalog, history, group)

  if not history.is_empty() {
    kept_ignores_another(catalog, history[..history.size - 1], group, other)
  }
}

proof fn guides_ignore_another(
  catalog: Catalog,
  history: [Bought],
  group: u32,
  asked: Int?,
  other: [u8],
) {
  require catalog.garment(other)?.group != group or not has_kept(history, other)
  require every bought in history { not bought.is_old }

  spec rest = without(history, other)
  claim guides.chosen(catalog, rest, group, asked) == guides.chosen(catalog, history, group, asked)

  kept_ignores_another(catalog, history, group, other)
  kept_sizes_are_own(catalog, history, group)
  prove every it in guides.kept_in(catalog, history, group) {
    it.still_fits(catalog, rest) == it.still_fits(catalog, history)
  } by {
    own_ignores_another(
      catalog.names.all[it.garment],
      catalog.garments[it.garment].sizes(),
      history,
      other,
    )
  }

  same_sizes_fit(guides.kept_in(catalog, history, group), catalog, rest, history)
}

proof fn items_ignore_other_returns(
  question: Question,
  history: [Bought],
  names: [[u8]],
  has_time: Bool,
) {
  require history.filter(bought => bought.outcome is not :other_return)
    == question.history.filter(bought => bought.outcome is not :other_return)

  spec other = Question { ..question, history }
  claim other.items(names, has_time) == question.items(names, has_time)

  prove every name in names {
    other.answer(name, has_time) == question.answer(name, has_time)
  } by {
    if question.catalog.garment(name) is some(garment) {
      // Both histories come to the same as the one without the other returns.
      own_ignores_other_returns(name, garment.sizes(), question.history)
      own_ignores_other_returns(name, garment.sizes(), history)
      if garment.group is some(group) {
        spec asked = question.catalog.names.all.find(name)
        recent_without_other_returns(question.history)
        recent_without_other_returns(history)  // So do their recent parts, which guides go by.
        guides_ignore_other_returns(question.catalog, recent(question.history), group, asked)
        guides_ignore_other_returns(question.catalog, recent(history), group, asked)
      }
    }
  }
}

proof fn own_ignores_lapsed(name: [u8], sizes: [[u8]], history: [Bought]) {
  claim own_of(name, sizes, lasting(history)) == own_of(name, sizes, history)
}

proof fn recent_of_lasting(history: [Bought]) {
  claim recent(lasting(history)) == recent(history)
  claim recent(recent(history)) == recent(history)
}

proof fn items_ignore_lapsed(question: Question, history: [Bought], names: [[u8]], has_time: Bool) {
  require lasting(history) == lasting(question.history)

  spec other = Question { ..question, history }
  claim other.items(names, has_time) == question.items(names, has_time)

  recent_of_lasting(question.history)
  recent_of_lasting(history)
  prove every name in names {
    other.answer(name, has_time) == question.answer(name, has_time)
  } by {
    if question.catalog.garment(name) is some(garment) {
      own_ignores_lapsed(name, garment.sizes(), question.history)
      own_ignores_lapsed(name, garment.sizes(), history)
    }
  }
}

proof fn own_of_recent(name: [u8], sizes: [[u8]], history: [Bought]) {
  spec own = own_of(name, sizes, history)
  spec newer = own_of(name, sizes, recent(history))
  claim newer == Own { ..own, floor: 0, has_unknown_return: newer.has_unknown_return }
  claim newer.has_unknown_return == own.has_unknown_return or any bought in history {
    bought.garment == name
      and bought.is_old
      and bought.outcome is :too_small
      and not sizes.has(bought.size)
  }
}

// Raising the floor only changes the last kept size if that was below it.
proof fn last_above(kept: [Int], low: Int, floor: Int, high: Int) {
  spec before = last_between(kept, max(low, 0), high)
  claim floor < 0
    or last_between(kept, max(low, floor), high) == before
    or (before is some(position) and position < floor)
}

spec fn is_kept_between(bought: Bought, name: [u8], sizes: [[u8]], low: Int, high: Int) -> Bool {
  bought.garment == name
    and bought.outcome is :kept
    and not bought.is_old
    and sizes.find(bought.size) is some(position)
    and low <= position <= high
}

// `latest` is the last purchase that was kept in that range, or -1.
proof fn own_has_the_last_kept(
  name: [u8],
  sizes: [[u8]],
  history: [Bought],
  low: Int,
  high: Int,
  latest: Int,
) {
  require -1 <= latest < history.size
  require latest == -1 or is_kept_between(history[latest], name, sizes, low, high)
  require every later in latest + 1..history.size {
    not is_kept_between(history[later], name, sizes, low, high)
  }

  claim last_between(own_of(name, sizes, history).kept, low, high)
    == if latest == -1 { none } else { sizes.find(history[latest].size) }

  if latest < history.size - 1 {
    own_has_the_last_kept(name, sizes, history[..history.size - 1], low, high, latest)
  }
}
