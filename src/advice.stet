// Chooses the size of one garment for one shopper.
import json { Json }
import ./chart { Body, Name }
import ./state { Garment }

pub type Status = suggested | no_size_fits | needs_measurements | unknown_garment

// What decided an answer.
pub type Evidence = chart

// The answer for one garment.
pub data Item is Json {
  garment: Name,
  status: Status,
  size: Name? = none,
  evidence: Evidence? = none,
}

pub fn advise(name: Name, garment: Garment, body: Body) -> Item {
  position = garment.chart.position_for(body)
    else return Item { garment: name, status: :needs_measurements }
  size = garment.chart.sizes.get(position)
  status: Status = if size is none { :no_size_fits } else { :suggested }
  Item { garment: name, status, size, evidence: :chart }
}
