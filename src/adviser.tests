// Compares replies, byte for byte, with those that the plain version gives.
import sim
import ./chart { Name }
import ./fixtures { body_with, name_for, report, shirt_chart }
import ./page
import ./pair { Pair, any_body, any_buyer, any_garment, any_pair, any_purchase }
import ./protocol { Advice, Reply, Request, SetChart }
import ./shopper { Shopper }

// `has_time` returns true `turns` times.
fn Adviser.reply(edit self, shop: Shop, asked: page.Batch, turns: Int) -> Text {
  var lines = Lines {}, out = Output {}, turns_left = turns
  :advise(batch) = lines.add_checked(:advise(asked)) else panic("that isn't a batch")
  @answer(shop, lines, batch, edit out, () => {
    turns_left -= 1
    turns_left >= 0
  })

  finish_reply(edit out, false)
  out.bytes[..out.size].utf8_lossy()
}

fn plain_reply(pair: Pair, batch: page.Batch, turns: Int) -> Text {
  var turns_left = turns
  items = page.answer(pair.plain, Map(), batch, () => {
    turns_left -= 1
    turns_left >= 0
  })

  Reply.advice(Advice { items, late: false }).line()
}

test "a reply is the plain version's, with time or without" (_seed: u8) {
  pair = any_pair()
  var adviser = Adviser()
  for _ in 0..10 {
    shopper = Shopper {
      id: if Sim.below(4) == 0 { none } else { any_buyer() },
      body_mm: any_body(),
      history: List.filled_by(sim.one_of([0, 3, 10, 30]), _ => any_purchase()),
    }

    batch = page.Batch {
      deadline_ms: 1,
      shopper,
      garments: List.filled_by(Sim.below(12), _ => any_garment()),
    }

    turns = sim.one_of([0, 100, 100, 100])
    expect adviser.reply(pair.fast, batch, turns) == plain_reply(pair, batch, turns)
  }
}

fn batch_for(garments: List<Name>) -> page.Batch {
  page.Batch {
    deadline_ms: 1,
    shopper: Shopper { id: none, body_mm: body_with(980), history: [] },
    garments,
  }
}

test "every small tally has the plain version's majority" {
  (small, kept, large) = (each(0..6), each(0..6), each(0..6))
  var changes: List<Request> = [:set_chart(SetChart { garment: "shirt", chart: shirt_chart })]
  for i in 0..small + kept + large {
    size: Name = if i < small { "L" } else if i < small + kept { "M" } else { "S" }
    changes.push(:report(report("{i}", size, :kept)))
  }

  var pair = Pair {}, adviser = Adviser()
  pair.change(changes)
  expect adviser.reply(pair.fast, batch_for(["shirt"]), 1)
    == plain_reply(pair, batch_for(["shirt"]), 1)
}

test "a long page improves from the top, until the time is up" {
  names = List.filled_by(200, i => name_for(i))
  var pair = Pair {}, adviser = Adviser()
  pair.change(names.map(garment => :set_chart(SetChart { garment, chart: shirt_chart })))
  batch = batch_for(names + names.reversed())
  for turns in 0..=4 {
    expect adviser.reply(pair.fast, batch, turns)
      == plain_reply(pair, batch, turns * items_per_time_check)
  }
}
