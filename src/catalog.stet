// Garments by name and by number.
import ./garment { Garment }
import ./names { Hasher, Names }
import ./requests { Measurement }

pub data Catalog { names: Names, measures: Names, garments: List<Garment> }

pub fn Catalog.new(hasher: Hasher) -> Catalog {
  Catalog { names: Names(hasher), measures: Names(hasher), garments: [] }
}

// Returns the garment that this replaces, if there is one. A new one gets the next number.
pub fn Catalog.set_chart(edit self, name: [u8], packed: [u8]) -> (Int, Garment?) {
  number = @names.add(name)
  var garment = Garment(packed, edit @measures)
  if number == @garments.size {
    @garments.push(garment)
    return (number, none)
  }

  garment.copy_stock(@garments[number])
  (number, replace(edit @garments[number], garment))
}

// A body as `Garment.position_for` takes it. It's used again, so that it's seldom allocated.
pub type Figure { pub readonly mm: List<u16> = [], measured: List<u32> = [] }

pub fn Figure.new() -> Figure { Figure {} }

pub inline fn Figure.measure(edit self, catalog: Catalog, text: [u8], body: [Measurement]) {
  for number in @measured { @mm[number] = 0 }
  @measured.clear()
  @mm.grow_to(catalog.measures.count(), 0)
  for measurement in body {
    number = catalog.measures.find(text, measurement.name) else continue
    @mm[number] = measurement.mm
    @measured.push(u32(number))
  }
}
