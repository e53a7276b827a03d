// The seller's changes, and their replies.
import json
import tasks
import server/scenarios { start }
import ./harness { is_error, ok, send, sign_in_and_send, with_server }
import ./shirt { add_small_shirt, ask, batch, full_answer, report, saved_advice, set_shirt, stock }

with scenarios

test "stock is only set by the seller, for a size on a chart" {
  with_server(() => {
    expect is_error(send("seller", stock("M", true)), "not_found")
    expect send("seller", set_shirt) == ok
    expect is_error(send("seller", stock("XL", true)), "not_found")
    expect is_error(send("stranger", stock("M", true)), "not_allowed")
    expect ask() == "suggested M chart"
  })
}

test "a report is answered with the buyer's verdict, if it gives one" {
  with_server(() => {
    expect is_error(send("seller", report("ann", "M", :too_small)), "not_found")
    expect send("seller", set_shirt) == ok
    expect is_error(send("seller", report("ann", "XL", :too_small)), "not_found")
    expect is_error(send("stranger", report("cy", "M", :too_small)), "not_allowed")
    expect send("seller", report("ann", "M", :too_small)) == `{"type":"recorded","verdict":"small"}`
    expect send("seller", report("bo", "M", :other_return)) == `{"type":"recorded"}`
    expect saved_advice().contains(`"buyers":{"small":1,"true_to_size":0,"large":0}`)
  })
}

test "changes to one garment at the same time are all kept" {
  with_server(() => {
    expect send("seller", set_shirt) == ok
    changes: List<Text> = [stock("S", true), stock("M", true), set_shirt.replace("860", "800")]
    simulate(only: [], () => {
      replies = tasks.map_index(3, i => sign_in_and_send("seller-{i}", changes[i]))
      expect replies.all(reply => reply == "{ok}\n{ok}")
    })

    expect [ask(810), ask(980), ask(1050)]
      == ["sold_out S chart", "sold_out M chart", "suggested L chart"]
  })
}

test "changes that are sent together are answered in order, each after those before it" {
  with_server(() => {
    lines = [
      stock("M", true),
      set_shirt,
      report("ann", "M", :too_small),
      stock("M", true).replace("shirt", `\u0073hirt`),
      `{"type":"dance"}`,
      report("bo", "M", :kept),
      set_shirt.replace("860", "850"),
      batch(["shirt"]),
      report("cy", "S", :kept),
      "[".repeat(300_000),
      stock("XL", true),
      "HELLO",
      stock("M", false),
    ]

    replies = send("seller", lines.join("\n")).lines().map(line => {
      reply = json.parse(line)
      ["code", "verdict", "type"].filter_map(field => reply.at(field).opt_text())[0]
    })

    expect replies.join(" ")
      == "not_found ok small ok bad_request true_to_size ok not_allowed large too_long not_found not_json"
    expect ask() == "sold_out M chart"
    expect saved_advice().contains(`"buyers":{"small":0,"true_to_size":0,"large":1}`)
  })
}

test "sending an earlier chart again restores neither its verdicts nor a dropped size's stock" {
  with_server(() => {
    add_small_shirt()
    expect send("seller", stock("L", true)) == ok
    expect ask() == "sold_out L buyers"

    without_l = set_shirt.replace(`,"L"`, "").replace(",[1020,1100]", "")
    for change in [without_l, set_shirt] { expect send("seller", change) == ok }
    if each(false, true) { start([]) }
    expect send("after", batch(["shirt"])).contains(`{"small":0,"true_to_size":0,"large":0}`)
    expect ask(connection: "after") == "suggested M chart"
    expect ask(1_060, connection: "after") == "suggested L chart"
  })
}

test "a report without a verdict leaves the buyer's earlier one in place" {
  with_server(() => {
    add_small_shirt()
    expect send("seller", report("buyer-0", "M", :too_small, 1_200)) == `{"type":"recorded"}`
    expect send("seller", report("buyer-1", "S", :too_small, 990)) == `{"type":"recorded"}`
    expect send("page", batch(["shirt"])) == full_answer
  })
}
