# Notes

## Rules that must always hold
1. I'm never offered a size that I returned as too small for that garment, or a smaller one, however old
   the return is, whatever time I send and whatever I kept of other garments.
2. A return for any reason but fit changes nobody's advice.
3. If my size is sold out, I'm told so, and I'm not offered another in its place. No garment's stock
   changes which size I'm told.
4. Every garment on my page gets an answer, whatever time I send, and the page doesn't wait past its
   deadline for a better one. Nothing is cut short until it's time to reply, and an answer that isn't cut
   short is the one that more time would give.
5. An answer names the evidence that it really rests on, and says so if it used my other garments.
6. What I bought of one garment changes my advice for another only if the seller has put both in one
   group, and I kept a size of the first.
7. A size that I kept over 730 days ago has no effect on what I'm told, for that garment or any other. If
   none of my purchases is that old, I get the answers that I'd get without giving their ages.
8. If my batch says when it was sent, its reply is `late` exactly if the answers weren't ready by that
   time plus my deadline, whatever held them up. If it doesn't, the reply still says when a backlog on its
   own connection has made it late.
9. With under 1 MB awaiting replies, a steady stream isn't called late for time that passed before its
   batches were sent.
10. My page isn't made late or cut short by batches sent after it on its connection.
11. Only the seller can change charts, stock, groups and evidence.
12. A change that was confirmed isn't lost, and an earlier release's data never replaces it.
13. My shop's memory goes by what it has now, however many verdicts it has discarded.

## Other rules that a user would notice
### Advice
- Batches are never saved, and teach the server nothing.
- A return that the seller has reported rules nothing out unless the batch lists it too.
- A garment that's listed twice in a batch is answered once, at its first place.
- A kept size that's no longer on the chart is ignored.
- Buyers can move a shopper off the end of a chart, which is `no_size_fits`, but never onto it.
- An old return as too small doesn't bring a shopper who's below the chart onto it.
- A guide is as recent as the purchase that gives its kept size. Keeping a size that's ruled out, or
  that isn't on the chart, doesn't make it more so.
- The eight guides are chosen before their measurements are looked at, so one that shares none with the
  garment still takes a place.

### Changes
- A token of under 16 bytes is accepted with a warning.
- Neither end of a chart's ranges may go down from one size to the next. Gaps and overlaps are allowed.
- Sending a garment the chart that it already has changes nothing.
- A new size is in stock until the seller says otherwise.
- A report from a buyer whom the chart gives no size has no verdict. A report without a verdict leaves
  the buyer's earlier one in place.
- A report's measurements aren't saved. The buyer's name and verdict are.
- If a sync fails, all the changes that shared it get `unavailable`, and so do later ones until it works.
- A chart that discards many verdicts is confirmed once they've been freed, which takes up to about 0.1 s
  for a million. Other changes wait for that, and pages don't.

### Time
- The time left is looked at once for every 64 garments, so a page is cut short at a multiple of 64.
- A reply may wait for those to the next few batches, and go out with them, if it would still have 5 ms to
  spare after allowing 1 ms for each 1000 bytes of the next. So may one that's already late, if its batch has
  waited for over 5 ms. Both go by the batch's `sent_at_ms`, if it has one.
- Other cores work on a backlog's later batches while earlier ones are answered. A page in the middle of one
  can then still be held up if the machine has no core free, or a change comes just then and waits for them.
- The server doesn't read ahead past a line that's too long or looks like a sign-in, so the batches behind
  one are dated as if they were beyond the 1 MB.
- A batch's `sent_at_ms` has no effect on another batch's deadline.
- A batch that's answered again, because its deadline passed while its reply waited, goes by its
  `sent_at_ms` if that has since stopped being in the future.
- A batch of over 64 KB isn't begun until the replies before it on its connection have been sent.
- Pages wait 50 ms as a table of a million garments doubles, and 15 ms at a time while 200,000 verdicts from
  one buyer are loaded. The owner accepts both.
- A connection that's silent for ten minutes, or for half a minute within a line, is closed.

### Memory
- When memory is nearly full, new charts, verdicts and `set_group` get `unavailable`, and stock can still
  be changed.
- The names of measurements and groups that no garment has any more stay in memory until a restart that
  follows a checkpoint.
