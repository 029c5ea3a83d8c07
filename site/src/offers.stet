// What a lane would mean for a load, in words.
import ../../src/plan { Offer }
import ./load_parts { trolleys }

pub view OfferSummary(offer: Offer, is_best: Bool) {
  live spare = offer.prospect.spare
  live pulls = offer.prospect.pulls.total()

  <strong class="lane-tag">{offer.lane}</strong>
  <span class="offer-text">
    if @spare < 0 {
      <span class="verdict muted">"No room"</span>
      <small>"{(-@spare).with_noun("place", "places")} short"</small>
    } else if @pulls > 0 {
      <span class="verdict danger">"{trolleys(@pulls)} to pull aside"</span>
      <small>{who_is_in_the_way(offer)}</small>
    } else if not offer.prospect.is_trapped {
      <span class="verdict success">"Nothing to pull aside"</span>
      <small>"{@spare.with_noun("place", "places")} to spare"</small>
    } else {
      <span class="verdict warning">"Nothing more to pull aside"</span>
      <small>
        "{who_is_in_the_way(offer)} Those are pulled aside then anyway, for another load."
      </small>
    }
  </span>
  if is_best { <span class="badge primary">"Best"</span> }
}

fn who_is_in_the_way(offer: Offer) -> Text {
  var sentences = List<Text>()
  if not offer.traps.is_empty() { sentences.push("Blocks {offer.traps.join(", ")}.") }
  if not offer.trapped_by.is_empty() {
    sentences.push("Trapped behind {offer.trapped_by.join(", ")}.")
  }

  sentences.join(" ")
}
