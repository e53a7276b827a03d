import sim
import ./chart { Body, Chart, Millimeters, Name }
import ./fixtures { any_chart, four_size_chart, hasher, padded }
import ./protocol { SetChart }
import ./requests { Lines }

fn pack(chart: Chart) -> List<u8> {
  var lines = Lines {}
  _ = lines.add_checked(:set_chart(SetChart { garment: "a", chart }))
  lines.packed_charts
}

fn Garment.find(self, size: Name) -> Int? {
  (text, span) = padded(spelling.spell(size))
  @find_size(text, span)
}

test "a garment has the chart that it was made from" (_seed: u8) {
  chart =
    any_chart(sim.one_of([1, 2, 7, 14, 15, 16, 17, 31, 32, 128]), sim.one_of([1, 3, 4, 5, 16]))
  var measures = Names(hasher)
  var garment = Garment(pack(chart), edit measures)
  sold_out = Sim.below(chart.sizes.size)
  garment.set_stock(sold_out, true)

  expect garment.packed_chart(measures) == pack(chart)
  for position, size in chart.sizes {
    expect garment.find(size) == position
    expect garment.is_sold_out(position) == (position == sold_out)
  }

  expect garment.find("a size that no chart has") is none

  for _ in 0..20 {
    var body = Body(), lengths = List<u16>.filled(measures.count(), 0)
    near = Sim.below(chart.sizes.size)
    for name, ranges in chart.fits_mm {
      if Sim.below(3) == 0 { continue }
      (least, most) = ranges[sim.one_of([0, near])]
      body[name] = sim.one_of([max(least - 1, 1), least, most, most + 1])
      lengths[measures.add(spelling.spell(name))] = u16(body[name])
    }

    expect garment.position_for(lengths) == chart.position_for(body)
  }
}

test "a new chart keeps the stock of the sizes that it shares" {
  var measures = Names(hasher)
  var before = Garment(pack(four_size_chart), edit measures)
  for position in [1, 3] { before.set_stock(position, true) }
  var after =
    Garment(pack(Chart { ..four_size_chart, sizes: ["XS", "S", "M", "L"] }), edit measures)
  after.copy_stock(before)
  expect [0, 1, 2, 3].filter(position => after.is_sold_out(position)) == [2]
}
