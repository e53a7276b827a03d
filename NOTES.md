# Notes

## Open questions
None.

## Decisions
The owner has settled these.
- **Purchase evidence comes from the seller's reports.** Batches are never saved, and teach the server nothing.
- **The caller sends the shopper's history in every batch.** The server doesn't remember returns by `id`,
  so even one that the seller has reported rules nothing out unless the batch lists it.
- **A deadline that's too short for the charts gets a late reply with sizes.**
- **A batch without a time is dated by the server's own estimate,** as README.md describes. That can be too
  early behind over 1 MB of batches, and too late on a busy core.
- **The pauses at a million garments, or 200,000 verdicts from one buyer, are acceptable.** Pages wait 50 ms
  as the table of garments doubles, and 15 ms at a time while those verdicts are loaded.
- **A misfit whose size is off the chart gives no size,** since nobody can tell which sizes are smaller.
- **A short token is accepted with a warning.** That's one of under 16 bytes.
- **A return as too small never lapses,** however old it is.
- **A shopper's `id` reveals that buyer's verdicts.** It's for callers never to let shoppers choose it.
- **A measurement that the chart doesn't name is skipped,** even if it's only misspelled.
- **Sending an earlier chart again restores neither its verdicts nor a dropped size's stock.**
- **A journal that's cut short after a crash can open with changes missing.** The folder is only to be copied
  after a clean stop.
- **A large shop can take the connections' memory,** and they're then reset.
- **After `unavailable`, the seller sends that change again, and those behind it, in order.**
- **A request without its newline is never answered.**

## Rules that must always hold
1. I'm never offered a size that I returned as too small for that garment, or a smaller one.
2. A return for any reason but fit changes nobody's advice.
3. If my size is sold out, I'm told so, and I'm not offered another in its place.
4. Every garment on my page gets an answer, and the page doesn't wait past its deadline for a better one.
   If a backlog makes it late, the reply says so. For a batch that doesn't say when it was sent, that
   only goes for a backlog on its own connection.
5. An answer names the evidence that it really rests on.
6. Only the seller can change charts, stock, groups and evidence, and a change that was confirmed
   isn't lost.
7. If my batch says when it was sent, its reply is `late` exactly if the answers weren't ready by that
   time plus my deadline, whatever held them up. Nothing is cut short until it's time to reply.
8. Whatever time I send, every garment gets an answer, and never a size that I returned as too small
   or a smaller one.
9. What I bought of one garment changes my advice for another only if the seller has put both in one
   group, and I kept a size of the first.
10. Whatever I kept of other garments, I'm never offered a size of this one that I returned as too
    small, or a smaller one. Neither stock nor a return for another reason changes which size I'm told.
11. An answer that used my other garments says so, and one that isn't cut short is the answer that more
    time would give.
12. A size that I kept over 730 days ago has no effect on what I'm told, for that garment or any other.
13. If none of my purchases is old, I get the answers that I'd get without giving their ages.
14. With under 1 MB awaiting replies, a steady stream isn't called late for time that passed before its
    batches were sent.
15. My page isn't made late or cut short by batches sent after it on its connection.
16. My shop's memory goes by what it has now, however many verdicts it has discarded.
17. An earlier release's data never replaces changes that were confirmed since.

## Other rules that a user would notice
- A garment that's listed twice in a batch is answered once, at its first place.
- An old return as too small only acts on a size that its own garment would otherwise be given. It doesn't
  bring a shopper who's below the chart onto it, or stop a newer kept size from guiding other garments.
- If that return's size is off the chart, its garment is `unknown_returned_size`, however old it is, and
  even if there would have been no size anyway.
- A guide is as recent as the purchase that gives its kept size. Keeping a size that's ruled out, or
  that isn't on the chart, doesn't make it more so.
- The eight guides are chosen before their measurements are looked at, so one that shares none with the
  garment still takes a place.
- A kept size that's no longer on the chart is ignored.
- A shopper's own verdict is only left out of the counts if the batch gives their `id`.
- A report from a buyer whom the chart gives no size has no verdict. A report without a verdict leaves
  the buyer's earlier one in place.
- A report's measurements aren't saved. The buyer's name and verdict are.
- Any change to a garment's chart starts its counts again from nothing, since the verdicts were about
  the old chart. Sending the same chart again changes nothing.
- Neither end of a chart's ranges may go down from one size to the next. Gaps and overlaps are allowed.
- A new size is in stock until the seller says otherwise. A sold-out one stays so while it's on the chart.
- Buyers can move a shopper off the end of a chart, which is `no_size_fits`, but never onto it.
- The time left is looked at once for every 64 garments, so a page is cut short at a multiple of 64.
- A reply may wait for those to the next few batches, and go out with them, if it would still have 5 ms to
  spare after allowing 1 ms for each 1000 bytes of the next. So may one that's already late, if its batch has
  waited for over 5 ms. Both go by the batch's `sent_at_ms`, if it has one.
- Other cores work on a backlog's later batches while earlier ones are answered. A page in the middle of one
  can then still be held up if the machine has no core free, or a change comes just then and waits for them.
- The server doesn't read ahead past a line that's too long or looks like a sign-in, so the batches behind
  one are dated as if they were beyond the 1 MB.
- A batch's `sent_at_ms` has no effect on another batch's deadline.
- If a batch gave its time, and the deadline passes while its reply waits to be sent, it's answered
  again, and so is late and cut short. Its time counts then if it has since stopped being in the future.
- A batch of over 64 KB isn't begun until the replies before it on its connection have been sent.
- If a sync fails, all the changes that shared it get `unavailable`, and so do later ones until it works.
- When memory is nearly full, new charts, verdicts and `set_group` get `unavailable`, and stock can still
  be changed.
- A chart that discards many verdicts is confirmed once they've been freed, which takes up to about 0.1 s
  for a million. Other changes wait for that, and pages don't.
- The names of measurements and groups that no garment has any more stay in memory until a restart that
  follows a checkpoint.
- A folder with neither a journal nor `state.*` starts empty, unless `DATA_THERE=1`. It has then been served
  from, so `state.*` files that are added later aren't taken over.
- A connection that's silent for ten minutes is closed.
