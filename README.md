# Size Advice by Deadline

A TCP server that suggests a size for every garment on a page. It compares the shopper with each
size chart first, and then, while the page's deadline allows, adjusts for garments that other buyers
found small or large. Each answer says what evidence it rests on.

## Running it

    stet build
    TOKENS=shop:0123456789abcdef0123456789abcdef DATA=data tmp/main --listen 127.0.0.1:9000

`TOKENS` has comma-separated `name:token` pairs for those who may make changes, so use random ones of
your own. `DATA` is the folder for charts, stock and buyers' verdicts. There's no TLS, and anyone who
can connect can ask for advice, so listen on a private network.

The data is a journal, in the files `shop.*`. If the folder has an earlier release's `state.*` files
instead, the first start copies what's in them, and marks them so that the earlier release won't start
on them again. After that they're unused, and you can delete them. To be able to go back, copy the
folder before you upgrade.

In bash, add a shirt and say that its L is sold out:

```bash
exec 3<>/dev/tcp/127.0.0.1/9000
cat >&3 <<'END'
{"type":"sign_in","token":"0123456789abcdef0123456789abcdef"}
{"type":"set_chart","garment":"shirt","chart":{"sizes":["S","M","L"],"fits_mm":{"chest":[[860,940],[940,1020],[1020,1100]]}}}
{"type":"set_stock","garment":"shirt","size":"L","sold_out":true}
{"type":"report","buyer":"bo","body_mm":{"chest":990},"purchase":{"garment":"shirt","size":"M","outcome":"too_small"}}
END
head -n 4 <&3
```

Then ask for a shopper who returned the M as too small:

```bash
exec 4<>/dev/tcp/127.0.0.1/9000
cat >&4 <<'END'
{"type":"advise","deadline_ms":20,"shopper":{"id":"ann","body_mm":{"chest":980},"history":[{"garment":"shirt","size":"M","outcome":"too_small"}]},"garments":["shirt","hat"]}
END
head -n 1 <&4
```

The reply is this, on one line:

```json
{"type":"advice","items":[
  {"garment":"shirt","status":"sold_out","size":"L","evidence":"returned","chart_size":"M",
   "buyers":{"small":1,"true_to_size":0,"large":0},"cut_short":false},
  {"garment":"hat","status":"unknown_garment","cut_short":false}],"late":false}
```

## The protocol

Each request is a line of JSON, of up to 256 KiB, and gets one line in reply, in order. A client needn't
wait for a reply before it sends more. Unknown fields are refused. Names are 1 to 64 bytes and are
compared exactly. Measurements are whole millimeters, from 1 to 5000, under names of your choosing.

A connection carries either batches or, after `sign_in`, changes, so a batch never waits for the disk.

| `type` | Fields | Reply |
|-|-|-|
| `advise` | `deadline_ms`, up to 1000 `garments`, and a `shopper` with `body_mm`, `history` (purchases, oldest first) and an optional `id` | `advice` |
| `sign_in` | `token` | `ok` |
| `set_chart` | `garment`, and a `chart` with up to 128 `sizes`, smallest first. Its `fits_mm` has up to 16 measurements, each with a `[least, most]` for every size | `ok` |
| `set_stock` | `garment`, `size`, `sold_out` | `ok` |
| `report` | `buyer`, `body_mm`, `purchase` | `recorded`, with a `verdict` if it gave one |

A purchase has a `garment`, a `size` and an `outcome`: `kept`, `too_small`, `too_large` or
`other_return`. A change is confirmed once it's on disk, and is safe to send again. Changes that are
waiting share one write to the disk, so to load many, send them without waiting for each reply.

A refusal is `{"type":"error","code":…,"message":…}`. After `not_json` or `bad_token` the connection
closes. It stays open after `bad_request`, `too_long`, `not_allowed`, `not_found` and `unavailable`,
unless the server is too full to take it.

| An item's `status` | Means |
|-|-|
| `suggested` | `size` is the advice |
| `sold_out` | `size` is the advice, but it's sold out |
| `no_size_fits` | The evidence points to no size on the chart |
| `needs_measurements` | The shopper has none of the chart's measurements, and no kept size to go by |
| `unknown_returned_size` | A size that didn't fit isn't on the chart, so no size is known to be safe |
| `unknown_garment` | The garment has no chart |

## How a size is chosen

An item's `evidence` names the last of these that applied.

1. **`chart`:** the smallest size with room for every measurement that both the chart and the shopper
   have. It's also given as `chart_size`. A body above the largest size, or below the smallest in every
   measurement, gets none.
2. **`buyers`:** if at least five other buyers gave a verdict, and more than half agree, the chart's size
   moves one up for `small`, one down for `large`, or is confirmed. The item's `buyers` has the counts.
3. **`returned`:** a size that the shopper returned as too small rules out itself and all smaller ones,
   and likewise upward for too large. Advice that's ruled out moves to the nearest size that isn't.
4. **`kept`:** the size of this garment that the shopper kept last, of those that aren't ruled out.

A verdict compares what a buyer bought with the size that the chart gives them. It's `small` if they
kept a larger size, or found that size or a larger one too small. `large` is the reverse, and
`true_to_size` means that they kept the chart's size. Only each buyer's latest verdict counts.

## Deadlines

`deadline_ms` runs from when the batch reaches the server, so leave a margin for the network and for other
connections' work. Time spent behind other batches on its own connection counts, and the server errs on
the early side there. Send a batch that's more urgent than the others on a connection of its own.

The server reads about 1 MB of batches ahead. It can't tell when those beyond that were sent, so their
time runs from when it last had read everything. Send 10,000 pages at once with 20 ms each, and those that
it doesn't get to in 20 ms come back late and cut short. In a steady stream, keep less than 1 MB awaiting
replies, or every page will soon be called late.

Every garment always gets steps 1, 3 and 4. Step 2 goes from the top of the page until it's time to
reply, and an item that it didn't reach has `cut_short`. The reply has `late` if the answers weren't
ready by the deadline.

## Speed

Over loopback, a page of 48 garments takes about 0.04 ms, and one of 1000 about 0.25 ms. With the
largest charts and history, that's about 2 ms.

`slow/day.py tmp/main` times a busy shop's day. On four cores, which it shares with the server:

| Part | Time |
|-|-|
| 20,000 charts and their stock, with up to 1000 awaiting their replies | 0.06 s |
| A million reports, likewise | 0.7 s |
| 100,000 batches on one connection, up to 100 at a time, while changes go on | 0.7 s |

The server's memory peaks at about 36 MB. A seller who waits for each reply is limited by the disk,
to about 9,000 changes a second on that machine.

## What's proved, and what's tested

One rule is proved of the server itself: a connection hands over no change to be saved until it has
shown a good token.

The rules for choosing a size are written twice. The server runs a fast version, and **that version is
only tested.** The tests compare its replies, byte for byte, with those of a plain version
(src/page.stet, src/advice.stet and src/state.stet), on generated charts, changes and batches. These are
proved of the plain version, assuming that the libraries work as they say:

- Whatever the deadline, a page's answer has an item for every garment. No item names a size that the
  batch's history has as too small for that garment, or a smaller one. The same holds for too large.
- A size that's named is called sold out exactly if it is, and stock has no effect on which size is chosen
  for a garment.
- A return for another reason has no effect on a garment's answer, and reporting one changes nothing
  that's recorded.
- A `chart` answer is the chart's size, and a `buyers` answer is that size shifted by the majority in its
  counts. A `kept` answer is a size that the shopper kept, and a `returned` answer has a return for fit
  behind it.

The rest is only tested too: finding the chart's size, verdicts and their counts and majority, which kept
or nearest size is picked, that a garment is given no other garment's purchases, reading and writing JSON,
the order of replies, stopping at the deadline, keeping confirmed changes through crashes and power cuts,
and taking over an earlier release's data. A machine that stalls can miss a deadline. Charts and the
limits above are checked as each request is read.
