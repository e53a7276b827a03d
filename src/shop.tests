import codec
import ./chart { Chart, Name }
import ./draft { Draft }
import ./fixtures { four_size_chart, hasher, name_for, report }
import ./pair { Pair, any_pair, bundle_of }
import ./protocol { Request, SetChart, SetGroup, SetStock }

test "changes have the plain State's receipts, stock and counts" (_seed: u8) {
  any_pair().compare_all()
}

const set_shirt = Request.set_chart(SetChart { garment: "shirt", chart: four_size_chart })
const sell_out = Request.set_stock(SetStock { garment: "shirt", size: "L", sold_out: true })

fn group_shirt(group: Name?) -> Request { :set_group(SetGroup { garment: "shirt", group }) }

test "a group leaves stock and verdicts alone, and outlasts a new chart and a checkpoint" {
  var pair = Pair {}
  pair.change([set_shirt, sell_out, :report(report("ann", "M", :kept)), group_shirt("tops")])
  pair.compare("shirt", "bo")

  chart = Chart { ..four_size_chart, sizes: ["XS", "S", "M", "L"] }
  pair.change([:set_chart(SetChart { garment: "shirt", chart })])
  pair.restart()
  pair.compare("shirt", "bo")
  expect pair.groups["shirt"] == "tops"

  pair.change([group_shirt(none)])
  pair.compare("shirt", "bo")
}

test "a large record and a checkpoint of several records lose nothing" {
  var pair = Pair {}
  pair.change(
    [set_shirt] + List.filled_by(1_500, i => :report(report(name_for(i), "M", :too_small)))
  )
  expect pair.fast.dump_some(0).1 is not none
  pair.restart()
  pair.compare("shirt", name_for(1_499))
}

test "the order of a chart's measurements isn't a change to it" {
  ranges = four_size_chart.fits_mm["chest"]
  charts = [["chest", "hips"], ["hips", "chest"]].map(names => {
    Request.set_chart(SetChart {
      garment: "shirt",
      chart: Chart { ..four_size_chart, fits_mm: Map.of(names, name => (Name(name), ranges)) },
    })
  })

  var pair = Pair {}
  pair.change([charts[0], :report(report("ann", "M", :kept)), charts[1]])
  pair.change([charts[1]])
  pair.compare("shirt", "bo")
}

test "when nothing can be saved, only the changes that need no edit succeed" {
  var pair = Pair {}
  pair.change([set_shirt])
  var draft = Draft(hasher, :nothing)
  changes = [
    set_shirt,
    sell_out,
    :report(report("ann", "M", :other_return)),
    :report(report("ann", "M", :kept)),
    :set_chart(SetChart { garment: "hat", chart: four_size_chart }),
    :set_stock(SetStock { garment: "hat", size: "L", sold_out: true }),
    group_shirt("tops"),
  ]

  expect draft.add(pair.fast, bundle_of(changes))
    == [:ok, :unsaved, :no_verdict, :unsaved, :unsaved, :unknown_garment, :unsaved]
  expect draft.is_empty()

  draft = Draft(hasher, :stock_only)
  expect draft.add(pair.fast, bundle_of(changes))
    == [:ok, :ok, :no_verdict, :unsaved, :unsaved, :unknown_garment, :unsaved]
}

// `stet accept` doesn't see this format, so this is what keeps old journals readable.
test "a record's bytes stay as they are" {
  chart = Chart {
    sizes: ["M", "L"],
    fits_mm: Map.of_pairs([("chest", [(900, 1000), (1000, 1100)])]),
  }

  changes = [
    :set_chart(SetChart { garment: "shirt", chart }),
    sell_out,
    :set_stock(SetStock { garment: "shirt", size: "M", sold_out: false }),
    :report(report("a", "M", :too_small)),
    :report(report("b", "M", :kept)),
    :report(report("c", "M", :too_large)),
    group_shirt("tops"),
    group_shirt(none),
  ]

  var draft = Draft(hasher, :any)
  _ = draft.add(Shop(hasher), bundle_of(changes))
  expect codec.hex(draft.record)
    == "01"
      + "05 0500 7368697274 17000000 0201 01004d 01004c 0500 6368657374 8403e803 e8034c04".replace(
        " ",
        "",
      )
      + "04 00000000 01 03 00000000 00".replace(" ", "")
      + "00 00000000 010061 01 00000000 010062 02 00000000 010063".replace(" ", "")
      + "06 00000000 0400 746f7073 06 00000000 0000".replace(" ", "")
  expect not Shop(hasher).replay([2])
}
