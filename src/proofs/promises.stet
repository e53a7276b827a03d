// Lemmas that tie `own_of`, which goes through a history in order, to facts about all of it.
part of promises

proof fn own_has_the_returns(name: [u8], sizes: [[u8]], history: [Bought]) {
  spec own = own_of(name, sizes, history)
  claim every bought in history {
    bought.garment != name or match (bought.outcome, sizes.find(bought.size)) {
      (:too_small, some(position)) => position < own.low
      (:too_large, some(position)) => position > own.high
      (:too_small | :too_large, none) => own.has_unknown_return
      else => true
    }
  }
}

proof fn own_has_only_the_returns(name: [u8], sizes: [[u8]], history: [Bought]) {
  spec own = own_of(name, sizes, history)
  claim own.low == -1 or any bought in history {
    bought.garment == name
      and bought.outcome is :too_small
      and sizes.find(bought.size) == own.low - 1
  }

  claim own.high == sizes.size or any bought in history {
    bought.garment == name
      and bought.outcome is :too_large
      and sizes.find(bought.size) == own.high + 1
  }

  claim not own.has_unknown_return or any bought in history {
    bought.garment == name
      and bought.outcome is :too_small | :too_large
      and not sizes.has(bought.size)
  }
}

proof fn own_is_about_fit(name: [u8], sizes: [[u8]], history: [Bought]) {
  claim own_of(name, sizes, about_fit(history, name)) == own_of(name, sizes, history)
}

proof fn own_ignores_other_returns(name: [u8], sizes: [[u8]], history: [Bought]) {
  claim own_of(name, sizes, history.filter(bought => bought.outcome is not :other_return))
    == own_of(name, sizes, history)
}

proof fn items_ignore_other_returns(
  question: Question,
  history: [Bought],
  names: [[u8]],
  has_time: Bool,
) {
  require history.filter(bought => bought.outcome is not :other_return)
    == question.history.filter(bought => bought.outcome is not :other_return)

  spec other = Question { ..question, history }
  claim other.items(names, has_time) == question.items(names, has_time)

  prove every name in names {
    other.answer(name, has_time) == question.answer(name, has_time)
  } by {
    if question.catalog.garment(name) is some(garment) {
      // Both histories come to the same as the one without the other returns.
      own_ignores_other_returns(name, garment.sizes(), question.history)
      own_ignores_other_returns(name, garment.sizes(), history)
    }
  }
}

spec fn is_kept_between(bought: Bought, name: [u8], sizes: [[u8]], low: Int, high: Int) -> Bool {
  bought.garment == name
    and bought.outcome is :kept
    and sizes.find(bought.size) is some(position)
    and low <= position <= high
}

// `latest` is the last purchase that was kept in that range, or -1.
proof fn own_has_the_last_kept(
  name: [u8],
  sizes: [[u8]],
  history: [Bought],
  low: Int,
  high: Int,
  latest: Int,
) {
  require -1 <= latest < history.size
  require latest == -1 or is_kept_between(history[latest], name, sizes, low, high)
  require every later in latest + 1..history.size {
    not is_kept_between(history[later], name, sizes, low, high)
  }

  claim last_between(own_of(name, sizes, history).kept, low, high)
    == if latest == -1 { none } else { sizes.find(history[latest].size) }

  if latest < history.size - 1 {
    own_has_the_last_kept(name, sizes, history[..history.size - 1], low, high, latest)
  }
}
