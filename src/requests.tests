// Compares what's read here with what protocol.stet reads from the same line.
import sim
import ./buyers
import ./chart { Body, Chart, Millimeters, Name }
import ./shopper

fn name_of(spelled: [u8]) -> Name { json.decode<Name>(concat([`"`, spelled, `"`])) }

fn Lines.name(self, span: Span) -> Name {
  name = name_of(span.of(@text))
  expect spelling.spell(name) == span.of(@text)
  name
}

fn Lines.body(self, span: Span) -> Body {
  Map.of(span.of(@measurements), it => (@name(it.name), Millimeters(it.mm)))
}

fn Lines.purchase(self, it: Purchase) -> shopper.Purchase {
  shopper.Purchase {
    garment: @name(it.garment),
    size: @name(it.size),
    outcome: it.outcome,
    age_days: it.age_days.map(days => shopper.AgeDays(days)),
  }
}

fn Lines.sale(self, it: Purchase) -> buyers.Sale {
  expect it.age_days is none
  buyers.Sale { garment: @name(it.garment), size: @name(it.size), outcome: it.outcome }
}

fn Lines.chart(self, span: Span) -> Chart {
  parts = packed_chart.unpack(span.of(@packed_charts))
  Chart {
    sizes: parts.sizes.map(size => name_of(size)),
    fits_mm: Map.of(
      parts.measures,
      it => (
        name_of(it.name),
        List.filled_by(parts.sizes.size, i => {
          (Millimeters(it.least(i)), Millimeters(it.most(i)))
        }),
      ),
    ),
  }
}

fn Lines.plain(self, request: Request) -> protocol.Request {
  match request {
    :advise(it) => :advise(protocol.Batch {
      deadline_ms: it.deadline_ms,
      sent_at_ms: it.sent_at_ms,
      shopper: shopper.Shopper {
        id: it.shopper.id.map(id => @name(id)),
        body_mm: @body(it.shopper.body),
        history: it.shopper.history.of(@purchases).map(purchase => @purchase(purchase)),
      },
      garments: it.garments.of(@garments).map(name => @name(name)),
    })
    :sign_in(token) => :sign_in(protocol.SignIn { token })
    :change(:report(it)) => :report(buyers.Report {
      buyer: @name(it.buyer),
      body_mm: @body(it.body),
      purchase: @sale(it.purchase),
    })
    :change(:set_stock(it)) => :set_stock(protocol.SetStock {
      garment: @name(it.garment),
      size: @name(it.size),
      sold_out: it.sold_out,
    })
    :change(:set_group(it)) => :set_group(protocol.SetGroup {
      garment: @name(it.garment),
      group: it.group.map(group => @name(group)),
    })
    :change(:set_chart(it)) =>
      :set_chart(protocol.SetChart { garment: @name(it.garment), chart: @chart(it.chart) })
  }
}

// Returns whether the line is in a usual form.
fn compare(line: [u8]) -> Bool {
  var lines = Lines {}
  usual = lines.add_usual(line)
  expected = protocol.parse(line) catch _ {
    expect usual is none
    return false
  }

  checked = lines.add_checked(expected)
  expect lines.plain(checked) == expected
  if usual is some(request) { expect lines.plain(request) == expected }
  usual is not none
}

const full_batch =
  `{"type":"advise","deadline_ms":20,"shopper":{"id":"ann","body_mm":{"chest":980,"cheat":1},`
    + `"history":[{"garment":"a","size":"M","outcome":"too_small"},`
    + `{"outcome":"kept","size":"é","garment":"b"}]},"garments":["shirt","a"]}`

const spaced_batch =
  ` { "garments" : [ ] , "shopper": {"history": [], "body_mm": { }, "id": null}, "deadline_ms": 0,`
    + "\t\"type\": \"advise\" }\r"

const new_report = `{"type":"report","buyer":"bo","body_mm":{"chest":5000},`
  + `"purchase":{"garment":"shirt","size":"M","outcome":"other_return"}}`

const stock_change = `{"type":"set_stock","garment":"shirt","size":"L","sold_out":true}`

const new_chart = `{"type":"set_chart","garment":"shirt","chart":{"sizes":["S","M"],`
  + `"fits_mm":{"b":[[86,94],[86,94]],"a":[[1,2],[5,5]]}}}`

const dated_batch = `{"type":"advise","sent_at_ms":1799357000123,"deadline_ms":5,`
  + `"shopper":{"body_mm":{},"history":[]},"garments":[]}`

const null_time_batch =
  `{"type":"advise","deadline_ms":5,"shopper":{"body_mm":{},"history":[]},"garments":[],`
    + ` "sent_at_ms" : null }`

const named_group = `{"type":"set_group","garment":"shirt","group":"tops"}`

const null_group = `{"group":null,"garment":"shirt","type":"set_group"}`

const omitted_group = `{"type":"set_group","garment":"shirt"}`

const aged_batch =
  `{"type":"advise","deadline_ms":5,"sent_at_ms":0,"shopper":{"body_mm":{},"history":[`
    + `{"garment":"a","size":"M","outcome":"kept","age_days":731},`
    + `{"age_days": 731, "garment":"a","outcome":"kept","size":"M"}]},"garments":[]}`

const samples: List<Text> = [
  full_batch,
  spaced_batch,
  new_report,
  stock_change,
  new_chart,
  dated_batch,
  null_time_batch,
  named_group,
  null_group,
  omitted_group,
  aged_batch,
]

test "the usual forms are read directly" {
  for sample in samples { expect compare(sample) }
}

const odd_bytes = concat([`"\,:{}[]-.e0159 aMS`, [u8(0), '\n', 0x7f, 0xc3]])

test "a line with a byte that's changed, added or missing is read alike, or refused" {
  set_time_limit(120s)
  line = each(samples).bytes
  for at in 0..line.size {
    _ = compare(line[..at])
    _ = compare(concat([line[..at], line[at + 1..]]))
    for byte in odd_bytes {
      _ = compare(concat([line[..at], [byte], line[at + 1..]]))
      _ = compare(concat([line[..at], [byte], line[at..]]))
    }
  }
}

test "so is one with a part that's repeated, missing or from another line" (_seed: u8) {
  parts = samples.flat_map(sample => sample.split(',').map(part => Text(part)))
  for _ in 0..50 {
    var pieces = sim.one_of(samples).split(',').map(part => Text(part))
    at = Sim.below(pieces.size)
    match Sim.below(3) {
      0 => pieces.insert(at, copy pieces[Sim.below(pieces.size)])
      1 => pieces.insert(at, sim.one_of(parts))
      else => _ = pieces.remove(at)
    }

    _ = compare(pieces.join(","))
  }
}

test "any request is read as it's written" (request: protocol.Request) {
  _ = compare(json.encode(request))
}

test "so is a chart whose names have escapes" {
  chart = Chart { sizes: ["S", "\n"], fits_mm: Map.of_pairs([("\"", [(1, 2), (2, 5_000)])]) }
  _ = compare(json.encode(protocol.Request.set_chart(protocol.SetChart { garment: "a", chart })))
}

test "a name has 1 to 64 bytes, however it's spelled" {
  size = each(0, 1, 15, 16, 31, 32, 33, 63, 64, 65)
  expect compare(stock_change.replace("shirt", "x".repeat(size))) == (1 <= size <= 64)
  expect compare(stock_change.replace("shirt", "é".repeat(size))) == (1 <= size <= 32)
  expect not compare(
    stock_change.replace("shirt", each(`\"`, `\u0001`, `\u0041`, `\\`).repeat(size))
  )
}

test "numbers and lists stop at their limits" {
  expect compare(full_batch.replace(":20", ":{1 << 56}"))
  expect not compare(full_batch.replace(":20", each(":{(1 << 56) + 1}", ":" + "9".repeat(19))))
  expect not compare(new_report.replace("5000", each("5001", "0", "5e3", "5000.0")))

  expect compare(full_batch.replace(`"shirt",`, `"shirt",`.repeat(999)))
  expect not compare(full_batch.replace(`"shirt",`, `"shirt",`.repeat(1000)))

  body = json.encode(Map.of(List.filled_by(40, i => i), i => ("m{i}", 1)))
  expect not compare(new_report.replace(`{"chest":5000}`, body))
}

fn with_field(field: Str, line: Str) -> Text { "\{" + field + line.trim()[1..] }

test "a time of sending stops at its limits, and only a batch has one" {
  expect compare(dated_batch.replace("1799357000123", each("0", "9007199254740991")))
  expect not compare(dated_batch.replace("1799357000123", each("-1", "9007199254740992")))

  field = each(`"sent_at_ms":1,`, `"sent_at_ms":null,`)
  for sample in samples {
    can_take_one = sample == full_batch or sample == spaced_batch
    expect compare(with_field(field, sample)) == can_take_one
  }
}

test "only `set_group` has a group, and it has just one" {
  field = each(`"group":"tops",`, `"group":null,`)
  for sample in samples {
    expect compare(with_field(field, sample)) == (sample == omitted_group)
  }
}

test "a request has no field that belongs to another kind" {
  for field in [
    `"deadline_ms":1,`,
    `"shopper":{"body_mm":{},"history":[]},`,
    `"garments":[],`,
    `"buyer":"bo",`,
    `"body_mm":{},`,
    `"purchase":{"garment":"a","size":"M","outcome":"kept"},`,
    `"garment":"a",`,
    `"size":"M",`,
    `"sold_out":true,`,
    `"chart":{"sizes":["S"],"fits_mm":{"a":[[1,2]]}},`,
  ] {
    for sample in samples { expect not compare(with_field(field, sample)) }
  }
}

test "an age stops at its limits, and a purchase has just one" {
  expect compare(aged_batch.replace("731", each("0", "36500", "null")))
  for age in ["-1", "36501", "65536", `1,"age_days":1`, `null,"age_days":1`] {
    expect not compare(aged_batch.replace(":731", ":{age}"))
    expect not compare(aged_batch.replace(" 731", age))
  }
}

test "a report's purchase has no age, even a null one" {
  field = each(`"age_days":30`, `"age_days":null`)
  for line in [
    new_report.replace(`"other_return"`, `"other_return",` + field),
    new_report.replace(`"garment"`, field + `,"garment"`),
  ] {
    expect not compare(line)
    expect protocol.parse(line) fails protocol.Problem { code: :bad_request, .. }
  }
}

test "a chart stops at its limits" {
  (sizes, measurements) = each((128, 16), (129, 1), (1, 17), (0, 1), (1, 0))
  ranges = List.filled(sizes, (1, 2))
  chart = json.object()
    .texts("sizes", List.filled_by(sizes, i => "{i}"))
    .put("fits_mm", Map.of(List.filled_by(measurements, i => i), i => ("m{i}", ranges)))
  line = json.object().put("type", "set_chart").put("garment", "a").object("chart", chart).finish()
  expect compare(line) == (sizes == 128)
}

// The journal has spellings too, so a change to these would make its names unreachable.
expect spelling.spell("a/\u{7f}é\u{2028}<") == "a/\u{7f}é\u{2028}<".bytes
expect spelling.spell("\"\\\n\r\t\u{8}\u{c}\u{0}\u{1f}") == `\"\\\n\r\t\b\f\u0000\u001f`.bytes
