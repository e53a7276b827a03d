// Groups of similar garments, and the guides that they give.
import json
import tasks
import server/scenarios { power_loss, start }
import ../chart { Name }
import ../shopper { Purchase }
import ./harness { is_error, ok, send, sign_in, sign_in_and_send, with_server }
import ./shirt {
  add_tops, ask, batch, late_answer, report, set_chart, set_group, set_shirt, set_tee, shirt_batch,
  shirt_chart,
}

with scenarios

test "a group is only set by the seller, with a valid name, for a garment with a chart" {
  with_server(() => {
    line = set_group("shirt", "tops")
    expect send("seller", set_shirt) == ok
    expect is_error(send("seller", set_group("hat", "tops")), "not_found")
    expect is_error(send("seller", set_group("hat", none)), "not_found")
    expect is_error(send("seller", line.replace("tops", "")), "bad_request")
    expect is_error(send("seller", line.replace("tops", "x".repeat(65))), "bad_request")
    expect is_error(send("stranger", line), "not_allowed")
    for group in [`"tops"`, "null", json.encode("x".repeat(64))] {
      expect send("seller", line.replace(`"tops"`, group)) == ok
    }
  })
}

const large_tee = Purchase { garment: "tee", size: "L", outcome: :kept }

test "a kept tee guides the shirt while they share a group, through a crash and a new chart" {
  with_server(() => {
    add_tops()
    expect send("seller", set_group("tee", each("Tops", none))) == ok
    expect ask(history: [large_tee]) == "suggested M chart"
    expect send("seller", set_group("tee", "tops")) == ok
    expect ask(history: [large_tee]) == "suggested L similar"
    expect send("seller", report("ann", "M", :kept)).contains("true_to_size")

    power_loss()
    start([])
    expect ask(history: [large_tee], connection: "after") == "suggested L similar"
    with_xl = set_tee.replace(`"L"]`, `"L","XL"]`).replace("1120]", "1120],[1120,1200]")
    expect sign_in_and_send("seller-after", with_xl) == "{ok}\n{ok}"
    expect ask(history: [large_tee], connection: "after") == "suggested L similar"
  })
}

test "a late batch goes without its guides, and says that it's cut short" {
  with_server(() => {
    add_tops()
    line = shirt_batch(5_000, 0, [large_tee])
    expect send("page", line) == late_answer
    expect send("page", line.replace(`"chest":980`, ""))
      .ends_with(`"status":"needs_measurements","cut_short":true}],"late":true}`)
  })
}

test "whatever fails, groups that sellers set at the same time are kept if they're confirmed" {
  with_server(() => {
    add_tops()
    garments: List<Name> = ["vest", "coat"]
    for name in garments { expect send("seller", set_chart(name, shirt_chart)) == ok }

    replies = simulate(
      () => tasks.map(garments, name => send(name, "{sign_in}\n{set_group(name, "tops")}"))
    )

    power_loss()
    start([])
    for i, reply in replies {
      if reply == "{ok}\n{ok}" {
        expect send("page", batch([garments[i]], history: [large_tee])).contains(`"guides":1`)
      }
    }
  })
}
