# Reviews

## 2027-01-08, at 2efa077

No wrong size, lost change or panic was found. There are two bugs in when a reply is sent. Both took very
large charts to miss a deadline: with 3 measurements and 6 sizes, the same waits were about 1 ms or less.

### What was tried
All on the built server, over loopback, on four cores.
- **Advice.** About two million items matched a separate model of README.md and NOTES.md, with groups, ages,
  verdicts, stock, replaced charts, late batches, fields in any order, and restarts in between.
- **Input.** The edges of ages, deadlines, times and line length, odd characters in names, escaped and not,
  deep or wide JSON, and changes from a stranger.
- **Connections.** Streams of batches and changes for 75 s at once, 70 s of silence, half-closing, and an
  urgent page just ahead of heavy ones.
- **Data.** 24 kills and stops among three sellers, up to 22 million verdicts. Writes refused and then allowed
  again. Files cut, damaged, removed, replaced in use or reached by a link. Two servers on a folder, and an
  upgrade from d257cbf. Low memory and power cuts weren't tried.

### Bugs
Both use garments `g0` to `g999` with the largest chart: sizes `0` to `127`, and measurements `m0` to `m15`,
in which size i fits `[100+10i, 109+10i]`. The *small page* asks for `g0` alone, with `m0` 105 and no history.
By itself it's answered in 0.2 ms. A *large page* asks for all 1000, with every measurement 1375 and
`deadline_ms` 5000. The times vary from run to run.

**1. A ready page misses its deadline while the next batch's guides are found, and may say `"late":false`.**
- Input: add `k0` to `k1119` with the same chart, and put each `g`i and `k`i in the group `t`(i mod 140). In
  one write, send the small page with `deadline_ms` 6, and then a large page whose history has every `k` kept
  in size `127` (62 KB of compact JSON).
- Right answer: the small page comes within 6 ms, whole. By rule 4, it doesn't wait past its deadline, and if
  its own connection's backlog makes it late, the reply says so.
- What happened: it waited for the large page, for a median of 6 to 8 ms and up to 11. It came after its
  deadline with `"late":false` in 31, 13, 24 and 40 tries of 40. With `sent_at_ms`, it came late and cut short
  in 35, 0, 20 and 14 of 40, after up to 22 ms. Without the groups, it came within about 3 ms every time.

**2. On a busy connection, a page with little time is made late by batches that were sent after it.**
- Input: no groups. Send 500 pages of 48 garments in one write, read all the replies, and wait 3 ms. Then, in
  one write, send the small page with `deadline_ms` 2, and six large pages with no history (43 KB).
- Right answer: the small page comes at once, whole and not late. Nothing is ahead of it, and NOTES.md only
  lets a reply that's on time wait for later ones if it has over 5 ms to spare.
- What happened: in 40 tries of 40, it came after about 3 ms, late and cut short. With four large pages behind
  it, or without the 500 pages first, it came whole in 0.2 ms.

### For the owner to decide
These follow README.md and NOTES.md, but could hurt someone. The shirt is README.md's.
- **Should an old return as too small lapse?** This is NOTES.md's open question. A shopper with a chest of 900,
  who kept the S ten days ago, is told L because they returned the M eight years ago. If that return was a `38`,
  which is no longer on the chart, they never get a size for the shirt.
- **Anyone who can connect can learn what a named buyer bought, and how it fitted.** After README.md's report
  from `bo`, the shirt's count of `small` is 1 without an `id`, and 0 with `"id":"bo"`. One batch tries 1000
  garments. Only the private network, and a caller who never lets a shopper choose the `id`, prevent that.
- **A misspelled measurement is skipped without a sign.** On a chart with `chest` and `waist`, a chest of 900
  and a `Waist` of 930 get S, `chart`, though that waist needs L.
- **A chart that's sent by mistake can't be undone.** Sending the shirt's without its L, and then the right one,
  loses every verdict, and puts the sold-out L back in stock.
- **A journal that's cut short after a crash still opens.** With the second half of its records removed, the
  server started with 24 of 50 confirmed verdicts, and only logged that it had dropped 7 bytes. After a clean
  stop, it refuses such a file. So a copy of a running or crashed server's folder can be short unnoticed.
