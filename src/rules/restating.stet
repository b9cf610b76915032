// Works out the further lines that correct a load, since the lines that it has can't be changed.
import ./portions { Destination, Portion, cents_for }
import ./units { Bushels }

// A wrong portion is reversed whole and not adjusted, so that rounding never leaves a stray cent.
fn reversal(portion: Portion) -> Portion {
  claim cents_for(result) == -cents_for(portion)

  Portion { ..portion, bushels: -portion.bushels }
}

spec fn hundredths_to(lines: [Portion], seller_id: Int, destination: Destination) -> Int {
  lines.sum(line => {
    if line.seller_id == seller_id and line.destination == destination {
      line.bushels.units
    } else {
      0
    }
  })
}

spec fn cents_to(lines: [Portion], seller_id: Int) -> Int {
  lines.sum(line => if line.seller_id == seller_id { cents_for(line) } else { 0 })
}

// `recorded` is all of the load's lines so far, including earlier reversals. A portion that's
// already right gets no line. Reversals come first, since they make room on a contract.
pub fn further_lines(recorded: [Portion], wanted: [Portion]) -> List<Portion> {
  claim recorded.sum(cents_for) + result.sum(cents_for) == wanted.sum(cents_for)
  claim every seller_id: Int {
    cents_to(recorded, seller_id) + cents_to(result, seller_id) == cents_to(wanted, seller_id)
  }

  claim every seller_id: Int {
    every destination: Destination {
      hundredths_to(recorded, seller_id, destination)
          + hundredths_to(result, seller_id, destination)
        == hundredths_to(wanted, seller_id, destination)
    }
  }

  var lines: List<Portion> = copy wanted
  for portion in recorded {
    if lines.find(portion) is some(at) {
      _ = lines.remove(at)
    } else {
      lines.push(reversal(portion))
    }
  }

  lines.sort_by(line => line.bushels > 0)
  lines
}

// Counts what a seller has sold in their stored portion, since the sale's own line takes it out.
pub fn keep_sold(edit wanted: List<Portion>, seller_id: Int, sold: Bushels) {
  claim every id: Int { cents_to(wanted, id) == cents_to(old wanted, id) }
  claim every id: Int {
    every destination: Destination {
      hundredths_to(wanted, id, destination)
        == hundredths_to(old wanted, id, destination)
          + if id == seller_id and destination is :storage { sold.units } else { 0 }
    }
  }

  if wanted.find_where(each => each.seller_id == seller_id and each.destination is :storage)
      is some(at) {
    wanted[at].bushels += sold
  } else {
    wanted.push(Portion { seller_id, destination: :storage, bushels: sold })
  }
}
