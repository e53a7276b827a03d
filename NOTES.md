# Notes

## Open questions
- **Where does purchase evidence come from?** The spec doesn't say. The seller's systems report each
  purchase's outcome on a connection of their own. Batches are never saved, and teach the server nothing.
- **Who remembers a shopper's returns?** The spec has each batch carry them, so the rule about sizes
  that were too small holds for the returns in that batch. The caller has to send them every time.
  Even a return that the seller has reported under the shopper's `id` rules nothing out. The server could
  save those, at the cost of keeping each buyer's returned sizes.
- **What if a deadline is too short even for the charts?** The charts are compared anyway, and the
  reply says that it's late. A late reply with sizes seemed better than a late one without.
- **When does a deadline start behind a very long backlog?** The server reads about 1 MB of batches
  ahead on a connection, and can't see when the rest were sent. It dates those from when it last had
  read everything. So a client that always keeps more than that waiting is soon told that every page is
  late, even one that it sent only just now. That seemed better than a late reply that says it isn't.
  Those pages also lose the buyers' evidence, even if they're really answered in a tenth of their time.
  If a client has to work that way, it could put the time of sending in each batch, or the server could
  count buyers whenever it isn't sure of the time.
- **Should `late` count the wait for other connections' work?** It doesn't, since the system doesn't say
  when bytes came. With dozens of backlogs on a core, a page can take 10 to 15 ms more than the server
  knows. The time of sending in each batch would settle this too.
- **How long may a change hold up a page?** Pages wait while a change is applied. That's about a
  millisecond at most, but the table of garments is rebuilt each time their number doubles, which takes
  50 ms at a million. Loading 200,000 verdicts under one buyer's name holds pages up for 15 ms at a time.
  The replies say if they're late. For a shop of that size, those tables would have to grow in steps.
- **What if a returned size isn't on the garment's chart?** Nobody can tell which sizes are smaller,
  so no size is suggested for that garment.

## Rules that must always hold
1. I'm never offered a size that I returned as too small for that garment, or a smaller one.
2. A return for any reason but fit changes nobody's advice.
3. If my size is sold out, I'm told so, and I'm not offered another in its place.
4. Every garment on my page gets an answer, and the page doesn't wait past its deadline for a better one.
   If a backlog makes it late, the reply says so. For a batch that doesn't say when it was sent, that
   only goes for a backlog on its own connection.
5. An answer names the evidence that it really rests on.
6. Only the seller can change charts, stock and evidence, and a change that was confirmed isn't lost.
7. If my batch says when it was sent, its reply is `late` exactly if the answers weren't ready by that
   time plus my deadline, whatever held them up. Nothing is cut short until it's time to reply.
8. Whatever time I send, every garment gets an answer, and never a size that I returned as too small
   or a smaller one.

## Other rules that a user would notice
- A garment that's listed twice in a batch is answered once, at its first place.
- A shopper's purchases of one garment say nothing about another.
- A kept size that's no longer on the chart is ignored.
- A shopper's own verdict is only left out of the counts if the batch gives their `id`.
- A report from a buyer whom the chart gives no size has no verdict. A report without a verdict leaves
  the buyer's earlier one in place.
- A report's measurements aren't saved. The buyer's name and verdict are.
- Any change to a garment's chart starts its counts again from nothing, since the verdicts were about
  the old chart. Sending the same chart again changes nothing.
- Neither end of a chart's ranges may go down from one size to the next. Gaps and overlaps are allowed.
- A new size is in stock until the seller says otherwise. A sold-out one stays so while it's on the chart.
- Buyers can move a shopper off the end of a chart, which is `no_size_fits`, but never onto it.
- The time left is looked at once for every 64 garments, so a page is cut short at a multiple of 64.
- A reply with over 5 ms to spare may wait for those to the next few batches, and go out with them.
  So may one that's already late, if its batch has waited for over 5 ms. Both go by the batch's
  `sent_at_ms`, if it has one.
- A batch's `sent_at_ms` has no effect on another batch's deadline.
- If a batch gave its time, and the deadline passes while its reply waits to be sent, it's answered
  again, and so is late and cut short. Its time counts then if it has since stopped being in the future.
- A batch of over 64 KB isn't begun until the replies before it on its connection have been sent.
- If a sync fails, all the changes that shared it get `unavailable`, and so do later ones until it works.
- When memory is nearly full, new charts and verdicts get `unavailable`, and stock can still be changed.
- A connection that's silent for ten minutes is closed.
