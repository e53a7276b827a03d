// Advice from charts, returns, stock and other buyers.
import server/scenarios
import ../chart { Chart }
import ../shopper { Purchase }
import ./harness { is_error, ok, send, with_server }
import ./shirt { ask, batch, report_too_small, set_chart, set_shirt, shirt_chart, stock }

with scenarios

test "each garment gets one item, in the page's order" {
  with_server(() => {
    expect send("seller", set_shirt) == ok
    expect send("seller", set_shirt.replace("shirt", "belt").replace("chest", "waist")) == ok
    expect send("page", batch(["shirt", "hat", "shirt", "belt"]))
      == `{"type":"advice","items":[`
        + `{"garment":"shirt","status":"suggested","size":"M","evidence":"chart","chart_size":"M",`
        + `"buyers":{"small":0,"true_to_size":0,"large":0},"cut_short":false},`
        + `{"garment":"hat","status":"unknown_garment","cut_short":false},`
        + `{"garment":"belt","status":"needs_measurements","cut_short":false}],"late":false}`
    expect ask(each(98, 1200)) == "no_size_fits chart"
  })
}

test "a return counts for its own garment and its own batch only" {
  with_server(() => {
    expect send("seller", set_shirt) == ok
    too_small = Purchase { garment: "shirt", size: "M", outcome: :too_small }
    expect ask(history: [too_small]) == "suggested L returned"
    expect ask(history: [Purchase { ..too_small, garment: "hat" }]) == "suggested M chart"
  })
}

test "a history that's missing or misspelled is refused, and not skipped" {
  with_server(() => {
    line =
      batch(["shirt"], history: [Purchase { garment: "shirt", size: "M", outcome: :too_small }])
    for mistake in [
      batch(["shirt"]).replace(`,"history":[]`, ""),
      line.replace(`"history"`, `"history":[],"returns"`),
      line.replace(`}]`, `}],"history":[]`),
      line.replace("too_small", "too small"),
    ] {
      expect is_error(send("page", mistake), "bad_request")
    }
  })
}

test "a sold-out size is reported, and no other is offered" {
  with_server(() => {
    for change in [set_shirt, stock("M", true), stock("M", true)] {
      expect send("seller", change) == ok
    }

    expect ask() == "sold_out M chart"
    expect ask(900) == "suggested S chart"
    expect ask(history: [Purchase { garment: "shirt", size: "M", outcome: :kept }])
      == "sold_out M kept"

    expect send("seller", set_shirt.replace("860", "850")) == ok
    expect ask() == "sold_out M chart"
    expect send("seller", stock("M", false)) == ok
    expect ask() == "suggested M chart"
  })
}

test "five other buyers who found a shirt small move the advice up, even to a sold-out size" {
  with_server(() => {
    expect send("seller", set_shirt) == ok
    report_too_small(4)
    expect ask() == "suggested M chart"
    report_too_small(5)
    expect ask() == "suggested L buyers"

    as_buyer = batch(["shirt"]).replace(`"body_mm"`, `"id":"buyer-0","body_mm"`)
    expect send("page", as_buyer).contains(`"size":"M","evidence":"chart"`)

    expect send("seller", stock("L", true)) == ok
    expect ask() == "sold_out L buyers"
  })
}

test "a measurement that the chart doesn't name is skipped, even if it's only misspelled" {
  with_server(() => {
    var coat = copy shirt_chart.fits_mm
    coat["waist"] = [(720, 800), (800, 880), (880, 960)]
    expect send("seller", set_chart("coat", Chart { ..shirt_chart, fits_mm: coat })) == ok
    for (body, answer) in [
      (`"chest":900,"waist":930`, `"size":"L","evidence":"chart"`),
      (`"chest":900,"Waist":930`, `"size":"S","evidence":"chart"`),
      (`"Waist":930`, `"status":"needs_measurements"`),
    ] {
      expect send("page", batch(["coat"]).replace(`"chest":980`, body)).contains(answer)
    }
  })
}
