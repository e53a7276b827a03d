// How a wardrobe stands for the values in guides.stet.
part of wardrobe

spec fn has_kept(kept: Map<u32, List<Kept>>, catalog: Catalog, history: [Bought]) -> Bool {
  every group: u32 {
    if kept.get(group) is some(sizes) {
      sizes == guides.kept_in(catalog, history, group)
    } else {
      guides.kept_in(catalog, history, group).is_empty()
    }
  }
}

spec fn are_limits(limits: Limits?, garment: Garment, own: answers.Own) -> Bool {
  it = limits else Limits { high: garment.size_count }
  it.low == own.low and it.high == own.high and it.has_unknown_return == own.has_unknown_return
}

spec fn has_limits(limits: Map<Int, Limits>, catalog: Catalog, history: [Bought]) -> Bool {
  every number, garment in catalog.garments {
    if garment.group is not none and catalog.names.all.get(number) is some(name) {
      are_limits(limits.get(number), garment, answers.own_of(name, garment.sizes(), history))
    }
  }
}

// It has what the question's recent purchases say, as far as they have been read.
pub spec fn Wardrobe.is_for(self, question: Question) -> Bool {
  opaque

  @read_count <= question.history.size
    and has_kept(@kept, question.catalog, recent(question.history[..@read_count]))
    and has_limits(@limits, question.catalog, recent(question.history[..@read_count]))
    and every group: u32 {
      if @guides.get(group) is some(chosen) {
        chosen.kept == guides.chosen(question.catalog, recent(question.history), group, none)
          and chosen.given == guides.of_group(question, group, none)
      }
    }
}

// A garment that isn't one of its group's guides has the same ones as the group.
proof fn leaving_out_another(kept: [Kept], number: Int) {
  claim guides.apart_from(kept, none) == kept
  claim guides.latest(kept).any(it => it.garment == number)
    or guides.latest(guides.apart_from(kept, number)) == guides.latest(kept)

  if not kept.is_empty() { leaving_out_another(kept[1..], number) }
}
