// Garments by name and by number.
import ./garment { Garment, is_same_body, was_sold_out }
import ./names { Hasher, Names }
import ./packed_chart
import ./requests { Measurement }

pub data Catalog { names: Names, measures: Names, groups: Names, garments: List<Garment> }

pub spec fn Catalog.garment(self, name: [u8]) -> Garment? {
  @garments.get(try @names.all.find(name))
}

pub fn Catalog.new(hasher: Hasher) -> Catalog {
  Catalog { names: Names(hasher), measures: Names(hasher), groups: Names(hasher), garments: [] }
}

// Returns the garment that this replaces, if there is one. A new one gets the next number.
pub fn Catalog.set_chart(edit self, name: [u8], packed: [u8]) -> (Int, Garment?) {
  // The garment has a chart from now on, and no other garment is changed.
  claim @garment(name) is not none
  claim if old @names.all.size == old @garments.size {
    @names.all.size == @garments.size and every other: List<u8> {
      other == name or identical(@garment(other), (old self).garment(other))
    }
  }

  // It has the chart's sizes, and just those that were sold out before are sold out now.
  claim if old @names.all.size == old @garments.size and @garment(name) is some(charted) {
    charted.sizes() == packed_chart.unpack(packed).sizes
      and every position, is_sold_out in charted.stock() {
        is_sold_out
          == ((old self).garment(name) is some(previous)
            and was_sold_out(previous, previous.size_count, charted.sizes(), position))
      }
  }

  // It stays in its group, and a new garment has none.
  claim if old @names.all.size == old @garments.size {
    @garment(name)?.group == (old self).garment(name)?.group
  }

  number = @names.add(name)
  var garment = Garment(packed, edit @measures)
  if number == @garments.size {
    @garments.push(garment)
    return (number, none)
  }

  garment.copy_stock(@garments[number])
  garment.group = @garments[number].group
  (number, replace(edit @garments[number], garment))
}

pub fn Catalog.set_group(edit self, number: Int, group: [u8]?) {
  @garments[number].group = if group is some(name) { u32(@groups.add(name)) } else { none }
}

// What the body gives for one measurement, or 0 if it lacks that.
spec fn length_of(measure: [u8], text: [u8], body: [Measurement]) -> u16 {
  last = body.last() else return 0
  if last.name.within(text) == measure {
    last.mm
  } else {
    length_of(measure, text, body[..body.size - 1])
  }
}

// A body's length for each of the measurements that the charts have.
pub spec fn Catalog.lengths(self, text: [u8], body: [Measurement]) -> [u16] {
  @measures.all.map(measure => length_of(measure, text, body))
}

// A body as `Garment.position_for` takes it. It's used again, so that it's seldom allocated.
pub type Figure { pub readonly mm: List<u16> = [], measured: List<u32> = [] }
  claim every number, length in @mm {
    length == 0 or any known in @measured { known == number }
  }

pub fn Figure.new() -> Figure { Figure {} }

pub inline fn Figure.measure(edit self, catalog: Catalog, text: [u8], body: [Measurement]) {
  // Nothing is left of the body before this one.
  claim is_same_body(@mm, catalog.lengths(text, body))

  for number in @measured { @mm[number] = 0 }

  @measured.clear()
  @mm.grow_to(catalog.measures.count(), 0)
  for done, measurement in body {
    invariant every number, length in @mm {
      length
        == if catalog.measures.all.get(number) is some(measure) {
          length_of(measure, text, body[..done])
        } else {
          0
        }
    }

    number = catalog.measures.find(text, measurement.name) else continue
    @mm[number] = measurement.mm
    @measured.push(u32(number))
  }
}
