// Compares replies, byte for byte, with those that the plain version gives.
import sim
import ./chart { Chart, Name }
import ./fixtures { body_with, four_size_chart, name_for, report }
import ./pair {
  Pair, any_body, any_buyer, any_garment, any_pair, any_purchase, any_regular, any_tops,
}
import ./protocol { Request, SetChart, SetGroup }
import ./shopper { Shopper }

test "a reply is the plain version's, with time or without" (_seed: u8) {
  pair = any_pair()
  var adviser = Adviser()
  for _ in 0..10 {
    shopper = Shopper {
      id: if Sim.below(4) == 0 { none } else { any_buyer() },
      body_mm: any_body(),
      history: List.filled_by(sim.one_of([0, 3, 10, 30]), _ => any_purchase()),
    }

    batch = protocol.Batch {
      deadline_ms: 1,
      shopper,
      garments: List.filled_by(Sim.below(12), _ => any_garment()),
    }

    turns = sim.one_of([0, 100, 100, 100])
    expect pair.fast_reply(edit adviser, batch, turns) == pair.plain_reply(batch, turns)
  }
}

fn batch_for(garments: List<Name>) -> protocol.Batch {
  protocol.Batch {
    deadline_ms: 1,
    shopper: Shopper { id: none, body_mm: body_with(980), history: [] },
    garments,
  }
}

test "every small tally has the plain version's majority" {
  (small, kept, large) = (each(0..6), each(0..6), each(0..6))
  var changes: List<Request> = [:set_chart(SetChart { garment: "shirt", chart: four_size_chart })]
  for i in 0..small + kept + large {
    size: Name = if i < small { "L" } else if i < small + kept { "M" } else { "S" }
    changes.push(:report(report("{i}", size, :kept)))
  }

  var pair = Pair {}, adviser = Adviser()
  pair.change(changes)
  expect pair.fast_reply(edit adviser, batch_for(["shirt"]), 1)
    == pair.plain_reply(batch_for(["shirt"]), 1)
}

test "a long page improves from the top, until the time is up" {
  names = List.filled_by(200, i => name_for(i))
  var pair = Pair {}, adviser = Adviser()
  pair.change(names.map(garment => :set_chart(SetChart { garment, chart: four_size_chart })))
  batch = batch_for(names + names.reversed())
  for turns in 0..=4 {
    expect pair.fast_reply(edit adviser, batch, turns)
      == pair.plain_reply(batch, turns * items_per_time_check)
  }
}

test "a reply that uses similar garments is the plain version's too" (_seed: u8) {
  pair = any_tops()
  var adviser = Adviser()
  for _ in 0..5 {
    garments = pair.plain.garment_names().filter(_ => Sim.below(2) == 0)
    batch = protocol.Batch { deadline_ms: 1, shopper: any_regular(), garments }
    turns = sim.one_of([0, 100, 100, 100])
    expect pair.fast_reply(edit adviser, batch, turns) == pair.plain_reply(batch, turns)
  }
}

fn grouped(garment: Name, chart: Chart, group: Name?) -> List<Request> {
  [:set_chart(SetChart { garment, chart }), :set_group(SetGroup { garment, group })]
}

test "wherever the time runs out among the guides, the page is whole down to some place" {
  names = List.filled_by(70, i => name_for(i))
  var pair = Pair {}, adviser = Adviser(), batch = batch_for(names)
  pair.change(grouped("tee", four_size_chart, "tops"))
  for i, name in names {
    pair.change(grouped(name, four_size_chart, if i % 2 == 0 { "tops" } else { none }))
  }

  batch.shopper.history =
    List.filled(130, shopper.Purchase { garment: "tee", size: "L", outcome: :kept })

  // There's a look at the time for each 64 purchases, each grouped garment and each 64 items.
  (first_part, whole) = (3 + 32 + 1, 3 + 35 + 2)
  expected = [0, 64, 70].map(reached => pair.plain_reply(batch, reached))
  for turns in 0..=whole {
    expect pair.fast_reply(edit adviser, batch, turns)
      == expected[Int(turns >= first_part) + Int(turns == whole)]
  }

  // A page without grouped garments spends no time on guides.
  batch.garments = [names[1]]
  expect pair.fast_reply(edit adviser, batch, 1) == pair.plain_reply(batch, 1)
}

test "a reply has room for three of the longest sizes in every item" {
  chart = Chart { ..four_size_chart, sizes: List.filled_by(4, i => "\u{1}".repeat(63) + "{i}") }
  names = List<Name>.filled_by(100, i => "\u{1}".repeat(62) + "{i}")
  var pair = Pair {}, adviser = Adviser(), batch = batch_for(names)
  pair.change(names.flat_map(name => grouped(name, chart, "tops")))
  batch.shopper.history = [
    shopper.Purchase { garment: names[0], size: chart.sizes[2], outcome: :kept },
  ]
  expect pair.fast_reply(edit adviser, batch, 1_000) == pair.plain_reply(batch, 1_000)
}
