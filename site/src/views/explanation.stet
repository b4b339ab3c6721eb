// The reasoning behind one assignment: every car's bid, and what it was made of.
import ../reasons
import ../rules/bid { Bid }
import ../rules/building { car_count }
import ../rules/controller { Decision }
import ../words

pub view Explanation(decision: Decision) {
  choice = decision.choice
  highest = choice.offers.filter_map(offer => offer.cost()).max() else 0

  <p class="outcome">{reasons.outcome_text(choice)}</p>
  if reasons.may_board_sooner(decision) {
    <p class="outcome">"They keep their place in line, so they may board sooner."</p>
  }
  <ul class="bids" aria-label="Each car's bid">
    for id in 0..car_count {
      <li class.winner={id == choice.car}>
        <span class="letter">{words.letter(id)}</span>
        match choice.offers[id] {
          :bid(bid) => <BidParts bid={bid} highest={highest}/>
          :withdrawn(duty) => <span class="absent">
            if duty == :movers { "With the movers" } else { "Out of service" }
          </span>
        }
      </li>
    }
  </ul>
}

view BidParts(bid: Bid, highest: Int) {
  parts = reasons.parts_of(bid)

  <span class="bar" aria-hidden="true">
    for part in parts {
      <span
        class="cost-{part.kind.name}"
        style.width="{100.0 * F64(part.seconds) / F64(max(highest, 1))}%"
      ></span>
    }
  </span>
  <strong class="total">"{bid.total} s"</strong>
  <span class="parts">
    for part in parts {
      <span class="cost-{part.kind.name}">"{part.fact}: "<b>"{part.seconds} s"</b></span>
    }
  </span>
}
