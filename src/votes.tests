import random
import ./fixtures { four_size_chart, hasher, name_for, padded }
import ./pair { Pair, bundle_of }
import ./protocol { SetChart }
import ./record

// Makes votes and changes charts at random, and compares the result with a Map.
fn compare(seed: Int, buyer_count: Int, garment_count: Int, steps: Int) {
  var rng = random.new(seed), votes = Votes(hasher), model = Map<(Int, Int), Verdict>()
  var editions = List.filled_by(garment_count, garment => votes.add_edition(garment))
  for _ in 0..steps {
    garment = rng.below(garment_count)
    if rng.below(50) == 0 {
      votes.retire(editions[garment])
      editions[garment] = votes.add_edition(garment)
      model.retain((key, _) => key.1 != garment)
    }

    if rng.below(20) == 0 { votes.tidy_some() }
    buyer = rng.below(buyer_count)
    verdict = Verdict.all[rng.below(3)]
    (text, name) = padded(spelling.spell(name_for(buyer)))
    earlier = votes.record(text, name, hasher.hash(text, name), editions[garment], verdict)
    expect earlier == model.put((buyer, garment), verdict)
  }

  for buyer in 0..=buyer_count {
    (text, name) = padded(spelling.spell(name_for(buyer)))
    ballot = votes.ballot(text, name, hasher.hash(text, name))
    for garment, edition in editions {
      expect ballot.verdict_on(edition) == model.get((buyer, garment))
    }
  }

  var listed = List<(List<u8>, Int, Int)>()
  for bucket in 0..votes.bucket_count() {
    votes.each_in_bucket(bucket, (buyer, garment, verdict) => {
      listed.push((copy buyer, garment, verdict.shift))
    })
  }

  expected = model.map((key, verdict) => (spelling.spell(name_for(key.0)), key.1, verdict.shift))
  expect listed.sorted() == expected.sorted()
}

test "votes agree with a plain map" (seed: u8) { compare(seed, 1 + Int(seed) % 60, 12, 400) }
test "so do those of many buyers" { compare(1, 3_000, 3, 5_000) }
test "so do those of a buyer who has bought everything" { compare(1, 2, 3_000, 5_000) }

test "votes on old charts don't pile up" {
  var votes = Votes(hasher)
  (text, name) = padded("0")
  for _ in 0..1_000 {
    edition = votes.add_edition(0)
    _ = votes.record(text, name, hasher.hash(text, name), edition, :small)
    votes.retire(edition)
    votes.tidy_some()
  }

  expect votes.buckets[0].size <= header_size + name.size + 4 * 8
}

fn Votes.memory(self) -> Int {
  @buckets.sum(bucket => 24 + bucket.size) + 4 * @edition_count()
}

// A restart rebuilds the shop from just the verdicts that count.
test "a shop's votes take about as much memory as they would after a restart" (seed: u8) {
  var rng = random.new(seed), pair = Pair {}, first_buyer = 0
  garment_count = 1 + rng.below(4)
  chart = bundle_of([:set_chart(SetChart { garment: "shirt", chart: four_size_chart })]).lines
  for round in 0..20 {
    var edits = record.empty()
    for garment in 0..garment_count {
      for _ in 0..if round == 0 { 1 } else { [0, 1, 1, 30][rng.below(4)] } {
        record.put_chart(edit edits, "{garment}", chart.packed_charts)
      }

      count = [0, 1, 10, 200][rng.below(4)]
      for buyer in first_buyer..first_buyer + count {
        record.put_vote(edit edits, garment, spelling.spell(name_for(buyer)), :small)
      }

      first_buyer += rng.below(count + 1)
    }

    expect pair.fast.replay(edits)
    var restarted = copy pair
    restarted.restart()
    expect pair.fast.votes.memory() <= restarted.fast.votes.memory() * 3 / 2 + 500
    expect tallies(pair) == tallies(restarted)
  }
}

fn tallies(pair: Pair) -> List<buyers.Tally> {
  pair.fast.catalog.garments.map(it => it.tally(none))
}
