import sim
import ./advice
import ./catalog { Figure }
import ./pair { any_regular, any_tops }
import ./protocol
import ./requests { Lines }
import ./similar
import ./page

test "a wardrobe finds what the plain version does" (_seed: u8) {
  pair = any_tops()
  shop = pair.fast
  var figure = Figure(), worn = List<u16>()
  for _ in 0..5 {
    asked = protocol.Batch {
      deadline_ms: 1,
      shopper: any_regular(),
      garments: pair.plain.garment_names(),
    }

    var lines = Lines {}, wardrobe = Wardrobe()
    :advise(batch) = lines.add_checked(:advise(asked)) else panic("that isn't a batch")
    id = batch.shopper.id else panic("a regular has an id")
    ballot = shop.votes.ballot(lines.text, id, shop.catalog.names.hasher.hash(lines.text, id))
    figure.measure(shop.catalog, lines.text, lines.measurements)
    question: ProofOnly<Question> = proof_only(adviser.question_of(shop, lines, batch.shopper))
    while wardrobe.read_count < lines.purchases.size {
      wardrobe.read_some(shop.catalog, lines.text, lines.purchases, question)
    }

    for i, item in page.answer(pair.plain, pair.groups, asked, () => false) {
      if item.evidence == :kept { continue }
      number = shop.catalog.names.find(lines.text, lines.garments[i]) else panic("it has a chart")
      found =
        wardrobe.similar(shop.catalog.garments, number, ballot, figure.mm, edit worn, question)
      expect found.map(it => advice.Similar { position: it.position, guides: it.guides })
        == similar.find(pair.plain, pair.groups, asked.shopper, item.garment)
    }
  }
}
