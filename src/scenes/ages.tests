// The ages of purchases.
import server/scenarios
import ../shopper { Purchase }
import ./harness { first_garment, is_error, send, with_server }
import ./shirt { add_tops, batch, report, returned_m, shirt_batch, shirt_reply, with_sent_at }

with scenarios

// A shopper with a chest of 1060 kept the shirt's S. `age` is the JSON of its `age_days`.
fn kept_s_batch(age: Str) -> Text {
  batch(["shirt"], 1060, [Purchase { garment: "shirt", size: "S", outcome: :kept }], 5_000)
    .replace(`"kept"`, `"kept","age_days":` + age)
}

test "a kept size counts for 730 days, and always if it has no age" {
  with_server(() => {
    add_tops()
    for age in ["731", "36500"] {
      expect send("page", kept_s_batch(age))
        == `{"type":"advice","items":[{"garment":"shirt","status":"suggested","size":"L",`
          + `"evidence":"chart","chart_size":"L","buyers":{"small":0,"true_to_size":0,"large":0},`
          + `"cut_short":false}],"late":false}`
      expect send("page", kept_s_batch(age).replace(`"chest":1060`, ""))
        .contains(`"status":"needs_measurements"`)
    }

    ageless = send("page", kept_s_batch("0").replace(`,"age_days":0`, ""))
    expect ageless.contains(`"size":"S","evidence":"kept"`)
    for age in ["730", "0", "null"] { expect send("page", kept_s_batch(age)) == ageless }
  })
}

test "a late batch goes without old purchases too, but for a return as too small" {
  with_server(() => {
    add_tops()
    history: List<Purchase> = [
      Purchase { garment: "shirt", size: "S", outcome: :kept, age_days: 900 },
      Purchase { garment: "tee", size: "M", outcome: :kept, age_days: 30 },
    ]

    expect send("page", with_sent_at(batch(["shirt"], 1060, history, 5_000), "0"))
      .ends_with(`"size":"L","evidence":"chart","chart_size":"L","cut_short":true}],"late":true}`)
    expect send("page", shirt_batch(5_000, 0, [Purchase { ..returned_m, age_days: 900 }]))
      == shirt_reply(true, true, has_returned: true)
  })
}

test "an age that isn't a whole number in range is refused, and the next batch is answered" {
  with_server(() => {
    for age in ["-1", "36501", "1.5", `"30"`, "true", "[]", "1e400"] {
      replies = send("page", kept_s_batch(age) + "\n" + kept_s_batch("30")).lines()
      expect replies.map(reply => first_garment(reply)) == ["bad_request", "shirt"]
    }
  })
}

test "a report with an age is refused, and gives no verdict" {
  with_server(() => {
    add_tops()
    line = report("bo", "M", :kept)
    expect is_error(send("seller", line.replace(`"kept"`, `"kept","age_days":30`)), "bad_request")
    expect send("page", batch(["shirt"])).contains(`{"small":0,"true_to_size":0,"large":0}`)
    expect send("seller", line).contains("true_to_size")
  })
}
