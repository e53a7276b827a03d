import random
import ./fixtures { hasher, name_for }

fn padded(buyer: Int) -> (List<u8>, Span) {
  spelled = spelling.spell(name_for(buyer))
  (concat([spelled, "?".repeat(spelling.padding)]), Span.between(0, spelled.size))
}

// Makes votes and changes charts at random, and compares the result with a Map.
fn compare(seed: Int, buyer_count: Int, garment_count: Int, steps: Int) {
  var rng = random.new(seed), votes = Votes(hasher), model = Map<(Int, Int), Verdict>()
  var editions = List.filled_by(garment_count, garment => votes.add_edition(garment))
  for _ in 0..steps {
    garment = rng.below(garment_count)
    if rng.below(50) == 0 {
      votes.retire(editions[garment])
      editions[garment] = votes.add_edition(garment)
      model.retain((key, _) => key.1 != garment)
    }

    buyer = rng.below(buyer_count)
    verdict = Verdict.all[rng.below(3)]
    (text, name) = padded(buyer)
    earlier = votes.record(text, name, hasher.hash(text, name), editions[garment], verdict)
    expect earlier == model.put((buyer, garment), verdict)
  }

  for buyer in 0..=buyer_count {
    (text, name) = padded(buyer)
    ballot = votes.ballot(text, name, hasher.hash(text, name))
    for garment, edition in editions {
      expect ballot.verdict_on(edition) == model.get((buyer, garment))
    }
  }

  var listed = List<(List<u8>, Int, Int)>()
  for bucket in 0..votes.bucket_count() {
    votes.each_in_bucket(bucket, (buyer, garment, verdict) => {
      listed.push((copy buyer, garment, verdict.shift))
    })
  }

  expected = model.map((key, verdict) => (spelling.spell(name_for(key.0)), key.1, verdict.shift))
  expect listed.sorted() == expected.sorted()
}

test "votes agree with a plain map" (seed: u8) { compare(seed, 1 + Int(seed) % 60, 12, 400) }
test "so do those of many buyers" { compare(1, 3_000, 3, 5_000) }
test "so do those of a buyer who has bought everything" { compare(1, 2, 3_000, 5_000) }

test "votes on old charts don't pile up" {
  var votes = Votes(hasher)
  (text, name) = padded(0)
  for _ in 0..1_000 {
    edition = votes.add_edition(0)
    _ = votes.record(text, name, hasher.hash(text, name), edition, :small)
    votes.retire(edition)
  }

  expect votes.buckets[0].size <= header_size + name.size + 4 * 8
}
