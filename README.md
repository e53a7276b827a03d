# Size Advice by Deadline

This is a TCP server for a fashion seller who wants a suggested size beside every garment on a page,
without slowing the page down.

The seller sends it size charts, stock, and reports of what buyers kept or returned. For each page, the
seller's site then sends a **batch**, which has a shopper's measurements and past purchases, the page's
garments and a deadline. The server compares the shopper with each chart first. While there's time, it then
learns from similar garments that the shopper kept, and adjusts for those that other buyers found small or
large. Each answer says what evidence it rests on.

## Try it

Build the server and start it. It prints `listening on 127.0.0.1:9000` when it's ready, and Ctrl-C stops it.

```bash
stet build
TOKENS=shop:0123456789abcdef0123456789abcdef DATA=data tmp/main --listen 127.0.0.1:9000
```

In a second terminal, use bash to sign in as the seller. This adds a shirt, says that its L is sold out, and
reports that a buyer found its M too small:

```bash
exec 3<>/dev/tcp/127.0.0.1/9000
cat >&3 <<'END'
{"type":"sign_in","token":"0123456789abcdef0123456789abcdef"}
{"type":"set_chart","garment":"shirt","chart":{"sizes":["S","M","L"],"fits_mm":{"chest":[[860,940],[940,1020],[1020,1100]]}}}
{"type":"set_stock","garment":"shirt","size":"L","sold_out":true}
{"type":"report","buyer":"bo","body_mm":{"chest":990},"purchase":{"garment":"shirt","size":"M","outcome":"too_small"}}
END
head -n 4 <&3
```

Each line gets a reply:

```json
{"type":"ok"}
{"type":"ok"}
{"type":"ok"}
{"type":"recorded","verdict":"small"}
```

Then ask about the shirt and a hat, for a shopper who also returned the M as too small:

```bash
exec 4<>/dev/tcp/127.0.0.1/9000
cat >&4 <<'END'
{"type":"advise","deadline_ms":20,"shopper":{"id":"ann","body_mm":{"chest":980},"history":[{"garment":"shirt","size":"M","outcome":"too_small"}]},"garments":["shirt","hat"]}
END
head -n 1 <&4
```

The reply is this, on one line:

```json
{"type":"advice","items":[
  {"garment":"shirt","status":"sold_out","size":"L","evidence":"returned","chart_size":"M",
   "buyers":{"small":1,"true_to_size":0,"large":0},"cut_short":false},
  {"garment":"hat","status":"unknown_garment","cut_short":false}],"late":false}
```

The chart gives this shopper an M, but their return rules that out, so their size is L. They're told that it's
sold out, and aren't offered another. The hat has no chart yet.

The sections below describe [the protocol](#the-protocol), [how a size is chosen](#how-a-size-is-chosen),
[deadlines](#deadlines), [running it for a shop](#running-it-for-a-shop), and
[what's proved and what's only tested](#whats-proved-and-whats-only-tested).

## The protocol

Each request is a line of JSON, of up to 256 KiB, and gets one line in reply, in order. A client needn't
wait for a reply before it sends more, but it has to read replies as it goes, since the server stops
reading while it can't send them. A request without its newline is never answered, even if the client then
closes its side. Unknown fields are refused. Names are 1 to 64 bytes and are
compared exactly. Measurements are whole millimeters, from 1 to 5000, under names of your choosing.

A connection carries either batches or, after `sign_in`, changes, so a batch never waits for the disk.

| `type` | Fields | Reply |
|-|-|-|
| `advise` | `deadline_ms`, up to 1000 `garments`, and a `shopper` with `body_mm`, `history` (purchases, oldest first) and an optional `id`. `sent_at_ms` is optional too (see "Deadlines") | `advice` |
| `sign_in` | `token` | `ok` |
| `set_chart` | `garment`, and a `chart` with up to 128 `sizes`, smallest first. Its `fits_mm` has up to 16 measurements, each with a `[least, most]` for every size | `ok` |
| `set_stock` | `garment`, `size`, `sold_out` | `ok` |
| `set_group` | `garment`, and the name of its `group`. `null`, or leaving that out, means none | `ok` |
| `report` | `buyer`, `body_mm`, `purchase` | `recorded`, with a `verdict` if it gave one |

A purchase has a `garment`, a `size` and an `outcome`: `kept`, `too_small`, `too_large` or
`other_return`. In a batch's `history`, it may also have `age_days`, a whole number from 0 to 36500 (see
"Old purchases"). `null` is the same as leaving that out, and a report's purchase refuses it.

A change is confirmed once it's on disk. It's safe to send again, unless a later change has replaced it.
Changes that are waiting share one write to the disk, so to load many, send them without waiting for each
reply. **After `unavailable`, send that change again, and those behind it, in order.** One that depended on it
may have been refused as `not_found`.

A changed chart discards the garment's verdicts, and the stock of any size that it drops. Sending the earlier
chart again restores neither, so that size is back in stock.

**Never let shoppers choose their `id`.** The counts leave out that buyer's verdicts, so comparing them with
and without it reveals what that buyer bought, and how it fitted.

A refusal is `{"type":"error","code":…,"message":…}`. After `not_json` or `bad_token` the connection
closes. It stays open after `bad_request`, `too_long`, `not_allowed`, `not_found` and `unavailable`,
unless the server is too full to take it.

| An item's `status` | Means |
|-|-|
| `suggested` | `size` is the advice |
| `sold_out` | `size` is the advice, but it's sold out |
| `no_size_fits` | The evidence points to no size on the chart |
| `needs_measurements` | The shopper has none of the chart's measurements, and no kept size or guide to go by |
| `unknown_returned_size` | A size that didn't fit isn't on the chart, so no size is known to be safe |
| `unknown_garment` | The garment has no chart |

## How a size is chosen

An item's `evidence` names the last of these steps that applied.

1. **`chart`:** the smallest size with room for every measurement that both the chart and the shopper
   have. It's also given as `chart_size`. A body above the largest size, or below the smallest in every
   measurement, gets none. For a grouped garment, **`similar`** may take its place (see below).
   A measurement that the chart doesn't name is skipped without a sign, even if it's only misspelled.
2. **`buyers`:** if at least five other buyers gave a verdict, and more than half agree, the chart's size
   moves one up for `small`, one down for `large`, or is confirmed. The item's `buyers` has the counts.
3. **`returned`:** a size that the shopper returned as too small rules out itself and all smaller ones,
   and likewise upward for too large. Advice that's ruled out moves to the nearest size that isn't.
4. **`kept`:** the size of this garment that the shopper kept last, of those that aren't ruled out.

A verdict compares what a buyer bought with the size that the chart gives them. It's `small` if they
kept a larger size, or found that size or a larger one too small. `large` is the reverse, and
`true_to_size` means that they kept the chart's size. Only each buyer's latest verdict counts.

### Old purchases

A purchase is **old** if its `age_days` is over 730, and one without an age never is. Old purchases are
left out of these steps and of finding guides, even for an item that's cut short. Ages decide nothing else,
so it's still the history's order that says which size was kept last.

**The exception is a return as too small,** since neither that size nor a smaller one is ever offered again
for that garment. However old the return is, a kept size that it rules out is passed over, and advice that it
rules out moves up as in step 3. If its size isn't on the chart, the garment is `unknown_returned_size`. An
old one changes no other answer, so go on sending these.

### Similar garments

The seller puts garments that are alike in a group. A garment starts with none, and keeps its group
when it gets a new chart. What follows applies to a grouped garment, unless the shopper has a kept size of it
(step 4) or it's `unknown_returned_size`.

- Its **guides** are the other garments in its group, on the page or not, for which this shopper's answer
  would rest on `kept`, with every old purchase left out. At most eight are used: those whose size was
  kept latest in the history.
- A guide's kept size moves one down if its buyers say `small`, or one up for `large`, stopping at the
  chart's ends. The majority is as in step 2.
- For each measurement on its chart, a guide gives the middle of that size's range, rounded down. But if
  that size is the shopper's `chart_size` for the guide, it gives their own measurement, where they have one.
- Each **worn measurement** is the mean, rounded down, over the guides that give it.
- If the garment's chart has any of the worn measurements, step 1 goes by them, with the shopper's own
  for the rest. The result takes the place of the chart's size, even if it's off the chart, with the
  evidence `similar`. Buyers, returns and stock then apply as usual.

Such an item has `guides`, which counts the guides that share a measurement with its chart. It also has
`similar_size`, which the worn measurements gave, and `buyers`, unless that size is off the chart. Its
`chart_size` still goes by the shopper's own measurements alone.

```json
{"garment":"shirt","status":"suggested","size":"L","evidence":"similar","chart_size":"M",
 "similar_size":"L","guides":1,"buyers":{"small":0,"true_to_size":0,"large":0},"cut_short":false}
```

## Deadlines

Every garment always gets steps 1, 3 and 4. Guides and step 2 go together, from the top of the page until
it's time to reply. An item that they didn't reach gets neither, and has `cut_short` if either could apply
to it, whether or not it would have had guides. The reply has `late` if the answers weren't ready by the
deadline. A page waits for the batches ahead of it, so send one that's more urgent than those on a connection
of its own. Its reply may wait to go out with later ones, but only while it has time to spare.

**If you keep a deep stream of batches waiting, or the server is busy, send `sent_at_ms`.** Otherwise
the server has to guess when a batch came, and under load `late` can be wrong either way.

### With `sent_at_ms`

It's the time of sending by your clock, in whole milliseconds since 1970 UTC, from 0 to 9007199254740991.
`null` is the same as leaving it out. That batch's deadline is `sent_at_ms` plus `deadline_ms`, so every
wait counts, whether in the network, behind other batches or for a busy core.

- Your clock and the server's must agree. Any difference moves the deadline by as much: earlier if yours
  is behind, and later if it's ahead.
- A time that's still in the future when the server comes to the batch is ignored.
- The reply's way back isn't counted, so leave a margin for it.
- However old the time is, every garment is answered, as in any late reply.

### Without it

`deadline_ms` runs from when the batch reaches the server, so leave a margin for the network. Leave one for
other connections' work too, since a batch that waits for a busy core isn't seen until its turn, and
`late` doesn't count that wait. Time spent behind other batches on its own connection counts, and the server
errs on the early side there, by up to about 2 ms, or by as long as the batch ahead took to answer.

The server reads about 1 MB of batches ahead. It can't tell when those beyond that were sent, so their
time runs from when it last had read everything. Send 10,000 pages at once with 20 ms each, and those that
it doesn't get to in 20 ms come back late and cut short. In a steady stream, keep less than 1 MB awaiting
replies, in batches of any size, or every page will soon be called late.

## Running it for a shop

`--listen HOST:PORT` says where to listen. There's no TLS, and anyone who can connect can ask for advice, so
use a private network. The other settings are environment variables.

| Variable | Means |
|-|-|
| `TOKENS` | The comma-separated `name:token` pairs of those who may make changes. It has to be set. Use random tokens of your own |
| `DATA` | The folder for charts, stock, groups and buyers' verdicts. The default is `data` |
| `DATA_THERE` | If it's `1`, the server refuses a folder that has no data, and leaves it as it is. Otherwise it starts an empty shop there, so set this after the first start, to catch a mistyped `DATA` or a missing disk |
| `STET_MEMORY` | How much memory to use, such as `512M`. The default is the container's or the machine's |

| Exit code | Means |
|-|-|
| 0 | It stopped cleanly, as it does on SIGTERM |
| 1 | It failed for a reason that isn't below, such as an address that it can't listen on |
| 2 | A setting is missing or wrong, or `DATA_THERE` is `1` and the folder has no data |
| 3 | Another server is using the folder |
| 4 | The data is damaged, or the journal is missing (see "Upgrading") |

### Memory

A connection may take about 4 MB, and connections get half of the memory. So 1 GB has room for 128 of them.

**Allow at least twice what the shop takes.** It may grow to 70% of the memory, and past half it takes the
connections' share. Those with backlogs are then reset, with no refusal. With 36-byte names, a shop takes
about 15 MB, and:

| For each | Allow |
|-|-|
| garment with 6 sizes and 3 measurements | 300 bytes |
| garment with 128 sizes and 16 measurements | 15 KB |
| buyer, with one verdict | 60 bytes |
| further verdict | up to 20 bytes |

So 20,000 such small charts and a million buyers take about 80 MB, which calls for 160 MB or more. The memory
of discarded verdicts is used again, once they're over a sixteenth of all those held.

### Backups

The data is a journal, in the files `shop.*`.

**Copy the folder only after a clean stop.** After a crash, a journal that has been cut short can open with
changes missing, and so can a copy that was made while the server ran.

### Upgrading

If the folder has an earlier release's `state.*` files in place of a journal, the first start copies what's in
them, and marks them so that the earlier release won't start on them again. After that they're unused, and you
can delete them. To be able to go back, copy the folder before you upgrade. A release from before groups can't
start on a journal that has one, either.

Once the server has served from a folder's journal, it won't start on `state.*` files alone. It says that the
journal is missing and exits with 4, until you put `shop.*` back. It knows by the empty file `served`, so keep
that with the folder, and only delete it to give up every change since the upgrade. A folder that was upgraded
before there was such a file is only protected from its next start on.

A folder that was started empty has been served from too. So `state.*` files that are added to it later are
refused in the same way, if no change has been made, until you delete `served`.

### Speed

Over loopback, a page of 48 garments takes about 0.04 ms, and one of 1000 about 0.25 ms. With the
largest charts and history, that's about 2 ms. Grouped garments take longer, if the deadline allows: up to
about 16 ms for the largest page, charts and history, with 5,000 guides in 650 groups.

`slow/day.py tmp/main` times a busy shop's day. On four cores, which it shares with the server:

| Part | Time |
|-|-|
| 20,000 charts and their stock, with up to 1000 awaiting their replies | 0.06 s |
| A million reports, likewise | 0.7 s |
| 100,000 batches on one connection, up to 100 at a time, while changes go on | 0.7 s |

With an age on every purchase (`--max-age 730`), the batches take up to about a tenth longer.

The server's memory peaks at about 36 MB. A seller who waits for each reply is limited by the disk,
to about 9,000 changes a second on that machine.

## What's proved, and what's only tested

In short, the promises under "Advice" are proved of the shop as it is in memory. That replies come in time,
and that confirmed changes aren't lost, are tested, and only parts of each are proved.

The proofs are about the code that the server runs. They assume that the libraries work as they say, and
that counting a garment's buyers doesn't panic. They don't rule out a panic elsewhere, or a call that
never ends.

### Advice

src/answers.stet and src/guides.stet define the items of a reply, byte for byte. Given a batch that has been
read and the shop as it is in memory, the server is proved to write just those items. These rules are
proved of them, whatever the deadline. A purchase here is one that the batch's `history` lists.

- You're never offered a size that you returned as too small for that garment, or a smaller one, however
  old the return is. Nor are you offered one that you returned as too large, or a larger one, unless that
  return is old.
- Returns for other reasons change nothing. Your purchases of one garment only change the answer for
  another if both are in one group, and you kept a size of the first. An item without `guides` is what
  you'd get if you had bought no other garment.
- A size that's named is on the chart, and is called sold out exactly if it is. Stock never changes which
  size is named, and neither does a guide's stock.
- Each garment on the page has one item, which only lacks a size for the reason that its status gives.
  No item is cut short unless the time ran out, and one that isn't is the answer that more time would give.
- An answer rests on the evidence that it names.
  - `chart` is the smallest size with room for your own measurements, and `similar` is the size that the
    guides give. Any counts that they show have no majority.
  - `buyers` is one of those two, moved or confirmed as most of at least five buyers in its counts say.
  - `kept` is the size that you kept last, of those that aren't old or ruled out.
  - `returned` is the nearest size left after your returns ruled out the one that you'd otherwise get. It
    has no size if they ruled out all.
- There are at most eight guides. Each is another garment of the group, used once, whose own answer would
  be `kept` if you had no old purchases.
- Old purchases change nothing, except for returns as too small. Such a return only changes its own garment's
  item, and only if its size is off the chart, or you'd otherwise be told that size or a smaller one. If no
  purchase is old, giving their ages changes nothing.

Where these compare the replies to two histories, both had time for the same items. Those about returned sizes
and sold-out ones need a chart to name no size twice, which is checked as the chart is read.

These are only tested:
- That the shop in memory has what the seller sent: each chart's sizes, their order and their ranges, and
  which garments share a group. All that's proved above goes by what's in memory.
- The buyers' counts, which buyer a verdict belongs to, and leaving out your own.
- That src/guides.stet works out a size from the guides as "Similar garments" describes.

### Time

**It isn't proved that a reply comes by its deadline, or that one with `"late":false` did.** A machine that
stalls or has no core free can hold one up. So can a change, since pages wait while it waits for a slow page on
another core. These are proved:

- A deadline runs from the batch's `sent_at_ms`, or from its arrival if that's missing or in the future.
- `late` is set exactly if the clock is past the deadline when the answers are ready.
- The server doesn't stop improving the answers more than 2.2 ms before the deadline.
- It checks that there's time left before each step of finding guides, and before it counts the buyers of
  each 64 garments.

How long those steps take, that later batches don't hold a page up, working out when a batch arrived, and
reading the date and the steady clock at the same moment are only tested. So is answering again when a reply
becomes late as it waits to be sent, which you can only count on for a batch with `sent_at_ms`.

### Changes

**That a confirmed change is never lost is tested, and not proved.** These parts of it, and of who may make
changes, are proved:

- A connection can't change the shop until it has shown a good token. Only the journal's code changes the
  shop or its files.
- Reporting a return for another reason saves nothing, and gives no verdict.
- A verdict, a change of stock, a group or a new chart is only confirmed if it was put in a record for the
  journal, from which it reads back as it was written. That record is on disk before the change is confirmed
  or applied.
- If the record can't be written or synced, a change that needed it gets `unavailable`. After a failed sync,
  that change may still take effect later.
- Marking a size sold out changes no other size, and nothing that a size is chosen by.
- A new chart keeps its garment's group, and just those sold-out sizes that are still on it. It changes no
  other garment.

These are only tested: that a record names the right garment, which verdict a report gives, matching replies
to changes, applying a record to the shop, freeing discarded verdicts, checkpoints, recovery, taking over an
earlier release's data, and refusing to go back to it.

### Tests

- Reading requests, the order of replies and sending them are only tested. The limits in "The protocol"
  are checked as each request is read.
- The server's replies are compared, byte for byte, with a plain version's (src/page.stet,
  src/advice.stet, src/similar.stet and src/state.stet), on generated charts, changes and batches. The plain
  version has claims of its own, and is compared with a model of this page's rules for an ungrouped garment.
  src/similar.tests has worked examples for grouped ones, and for old purchases.
- The tests in src/scenes/ run the server on a simulated network and disk, through crashes, power cuts and
  lost files.
- The scripts in test/ run the built server.
  - run.stet sends the largest batches and backlogs.
  - streams.stet checks by the client's clock that replies come in time, even in a deep stream, and
    bursts.stet does so for a page that's ahead of slow batches.
  - lateness.stet checks what `late` says behind a backlog, and on a paused or busy server.
  - crashes.stet kills the server while sellers are sending, before and after checkpoints.
  - stalls.stet fills a server that has little memory with clients that read nothing, and memory.stet has
    one discard millions of verdicts.
- Each of 5,000 replies in a row has to come within its deadline, on the simulated clock and on the real
  one. A check that a hiccup of the machine could spoil is tried up to seven times, and has to pass four.

To check it all, run `stet prove --thorough`, and then `stet test --thorough --scripts`.
