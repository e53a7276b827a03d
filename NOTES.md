# Notes

## Open questions
- **Where does purchase evidence come from?** The spec doesn't say. The seller's systems report each
  purchase's outcome on a connection of their own. Batches are never saved, and teach the server nothing.
- **Who remembers a shopper's returns?** The spec has each batch carry them, so the rule about sizes
  that were too small holds for the returns in that batch. The caller has to send them every time.
- **What if a deadline is too short even for the charts?** The charts are compared anyway, and the
  reply says that it's late. A late reply with sizes seemed better than a late one without.
- **What if a returned size isn't on the garment's chart?** Nobody can tell which sizes are smaller,
  so no size is suggested for that garment.

## Rules that must always hold
1. I'm never offered a size that I returned as too small for that garment, or a smaller one.
2. A return for any reason but fit changes nobody's advice.
3. If my size is sold out, I'm told so, and I'm not offered another in its place.
4. Every garment on my page gets an answer, and the page doesn't wait past its deadline for a better one.
5. An answer names the evidence that it really rests on.
6. Only the seller can change charts, stock and evidence, and a change that was confirmed isn't lost.
