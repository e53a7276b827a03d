# Reviews

The bugs below have since been fixed, and so has going back to old data. NOTES.md has the owner's other decisions.

## 2027-01-08, at 2efa077

No wrong size, lost change or panic was found. There are two bugs in when a reply is sent. Both took very
large charts to miss a deadline: with 3 measurements and 6 sizes, the same waits were about 1 ms or less.

### What was tried
All on the built server, over loopback, on four cores.
- **Advice.** About two million items matched a separate model of README.md and NOTES.md, with groups, ages,
  verdicts, stock, replaced charts, late batches, fields in any order, and restarts in between.
- **Input.** The edges of ages, deadlines, times and line length, odd characters in names, escaped and not,
  deep or wide JSON, and changes from a stranger.
- **Connections.** Streams of batches and changes for 75 s at once, 70 s of silence, half-closing, and an
  urgent page just ahead of heavy ones.
- **Data.** 24 kills and stops among three sellers, up to 22 million verdicts. Writes refused and then allowed
  again. Files cut, damaged, removed, replaced in use or reached by a link. Two servers on a folder, and an
  upgrade from d257cbf. Low memory and power cuts weren't tried.

### Bugs
Both use garments `g0` to `g999` with the largest chart: sizes `0` to `127`, and measurements `m0` to `m15`,
in which size i fits `[100+10i, 109+10i]`. The *small page* asks for `g0` alone, with `m0` 105 and no history.
By itself it's answered in 0.2 ms. A *large page* asks for all 1000, with every measurement 1375 and
`deadline_ms` 5000. The times vary from run to run.

**1. A ready page misses its deadline while the next batch's guides are found, and may say `"late":false`.**
- Input: add `k0` to `k1119` with the same chart, and put each `g`i and `k`i in the group `t`(i mod 140). In
  one write, send the small page with `deadline_ms` 6, and then a large page whose history has every `k` kept
  in size `127` (62 KB of compact JSON).
- Right answer: the small page comes within 6 ms, whole. By rule 4, it doesn't wait past its deadline, and if
  its own connection's backlog makes it late, the reply says so.
- What happened: it waited for the large page, for a median of 6 to 8 ms and up to 11. It came after its
  deadline with `"late":false` in 31, 13, 24 and 40 tries of 40. With `sent_at_ms`, it came late and cut short
  in 35, 0, 20 and 14 of 40, after up to 22 ms. Without the groups, it came within about 3 ms every time.

**2. On a busy connection, a page with little time is made late by batches that were sent after it.**
- Input: no groups. Send 500 pages of 48 garments in one write, read all the replies, and wait 3 ms. Then, in
  one write, send the small page with `deadline_ms` 2, and six large pages with no history (43 KB).
- Right answer: the small page comes at once, whole and not late. Nothing is ahead of it, and NOTES.md only
  lets a reply that's on time wait for later ones if it has over 5 ms to spare.
- What happened: in 40 tries of 40, it came after about 3 ms, late and cut short. With four large pages behind
  it, or without the 500 pages first, it came whole in 0.2 ms.

### For the owner to decide
These follow README.md and NOTES.md, but could hurt someone. The shirt is README.md's.
- **Should an old return as too small lapse?** This is NOTES.md's open question. A shopper with a chest of 900,
  who kept the S ten days ago, is told L because they returned the M eight years ago. If that return was a `38`,
  which is no longer on the chart, they never get a size for the shirt.
- **Anyone who can connect can learn what a named buyer bought, and how it fitted.** After README.md's report
  from `bo`, the shirt's count of `small` is 1 without an `id`, and 0 with `"id":"bo"`. One batch tries 1000
  garments. Only the private network, and a caller who never lets a shopper choose the `id`, prevent that.
- **A misspelled measurement is skipped without a sign.** On a chart with `chest` and `waist`, a chest of 900
  and a `Waist` of 930 get S, `chart`, though that waist needs L.
- **A chart that's sent by mistake can't be undone.** Sending the shirt's without its L, and then the right one,
  loses every verdict, and puts the sold-out L back in stock.
- **A journal that's cut short after a crash still opens.** With the second half of its records removed, the
  server started with 24 of 50 confirmed verdicts, and only logged that it had dropped 7 bytes. After a clean
  stop, it refuses such a file. So a copy of a running or crashed server's folder can be short unnoticed.

## 2027-01-08, again, at 2fcff41

This looked where the review above didn't, and its two bugs are still open. There are two more. One took
batches of about 60 KB or more, and the other took over a million discarded verdicts in 128 MB. No panic was
found, and no confirmed change was lost while its files were there.

### What was tried
All on the built server, over loopback.
- **Low memory.** Filling it with charts or verdicts at over 50 limits from 16 to 400 MB, and restarting at the
  same limit. Changing stock and sending backlogs once it was full, at 128 MB and 1 GB.
- **A failing disk.** Syncs and writes that fail now and then or many times running, and then a kill.
- **Upgrading.** 150 kills, spread over a first start on d257cbf's data. Every restart gave the old answers.
- **Arrival times.** Steady streams with 1 to 150 batches awaiting replies, and batches of up to 230 KB. A page
  that follows silence, a refusal or a backlog, or comes in two parts. Most on one core as well as on four.
- **Changes under load.** Behind four connections of very heavy pages, a change of stock took at most 21 ms.
- **Input.** Every Unicode character in a name, saved escaped and asked for unescaped. Half a surrogate pair,
  odd numbers, repeated fields, CRLF, and a line that isn't JSON amid 60,000 batches or changes.
- Power cuts still weren't tried.

### Bugs
The shirt is README.md's, with every size in stock. A *report* is README.md's too, but for its `buyer`.

**3. With only two large batches awaiting replies, pages are called late and cut short with nearly all their
time left, and so get a different size.**
- Input: send reports from five buyers. The batch asks for the shirt, with a chest of 980, `deadline_ms` 20, no
  `sent_at_ms`, and a history of 1500 times `{"garment":"hat","size":"M","outcome":"kept"}` (69 KB of compact
  JSON). On one connection, send it twice, and then once more as each reply comes, for a second.
- Right answer: L, `buyers`, whole and not late, as it is when sent alone. README.md says that the deadline runs
  from when a batch reaches the server, and that a steady stream should keep less than 1 MB awaiting replies.
  NOTES.md only allows for too early a date behind over 1 MB. This stream never has more than 138 KB.
- What happened: in five runs, 2% to 65% of the replies were M, `chart`, cut short and `"late":true`. Those came
  a median of 0.15 ms or less after their batches were sent.
- With 1300 purchases (60 KB) and three or eight batches awaiting replies, it was 68% to 94%. A page of 1000
  garments with 36-byte names and 300 purchases (67 KB), two at a time, got 9% to 39%. It was also seen with
  100 KB and 230 KB, on one core, and with 1460-byte segments.
- It wasn't seen with `sent_at_ms`, with one batch at a time, or with batches of 48 KB or less.

**4. Verdicts that no longer count fill the memory, until a shop with one garment refuses changes.**
- Input: start with `STET_MEMORY=128M`. In each round, send the shirt's chart with its L reaching 1 mm further,
  and then reports from 100,000 new buyers with 36-byte names.
- Right answer: every change is accepted. By NOTES.md, a changed chart starts its counts again from nothing, so
  this shop never has more than 100,000 verdicts. The first round takes 13 MB.
- What happened: the server grew by about 6 MB a round, through several checkpoints. From round 17, most reports
  got `unavailable`, and soon all did, as did new charts and `set_group`. By then the shop had one garment and
  856 verdicts, and took 98 MB. Pauses of 70 s only let in a chart and a few thousand reports or fewer. After a
  restart, it took 13 MB and accepted changes. All three runs filled up in round 16 or 17.

### For the owner to decide
- **The shop and its connections can be promised the same memory.** README.md gives connections half of it, but
  the shop may grow to about 70%. With `STET_MEMORY=128M` and 378,000 charts of 6 sizes and 3 measurements, four
  connections each sent 10,000 pages of 48 garments, reading as they went. In two tries of three, two were reset
  after ten replies, with no refusal. With twelve connections, resets came in every try at 300,000 charts, and in
  one of three at 200,000. README.md doesn't say how much memory to allow for the shop.
- **Sending again just the changes that got `unavailable` can leave a sold-out size on offer.** With memory full,
  a new hat's chart got `unavailable`, and the `set_stock` and `report` behind it got `not_found`. Those have to
  be sent again too, though only the first reply says so.
- **If the journal goes missing after an upgrade, the server goes back to the old data.** README.md calls the
  `state.*` files unused by then. But with those kept and `shop.*` removed, it started on them, and offered a
  size that had since been confirmed sold out. It did so even with `DATA_THERE=1`, which refuses an empty folder,
  and its log said that it had made a new, empty journal.
- **A last request without a newline is dropped.** A `set_stock` that was sent that way, before a half-close, got
  no reply or refusal.
