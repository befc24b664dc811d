// The judgments that a keeper's decision rests on. A proposal's page is given them, and sends them
// back to adopt it.
import ../share/shades { Shade }
import ./clearing
import ./pairs
import ./register { Proposal, Register }

// Those who have judged a color's proposed shade against the one that a neighbor would have.
pub data Ground { color_id: Text, neighbor: Shade, reviewer_ids: List<Text> }

// A pair of two of its colors is here under each, so that either one's new neighbor shows.
pub fn grounds_of(register: Register, proposal: Proposal) -> List<Ground> {
  claim if clearing.all_fit(register, proposal.shades) {
    every ground in result {
      proposal.shades.get(ground.color_id) is some(shade) and every id in ground.reviewer_ids {
        clearing.verdict_of(register, shade, ground.neighbor, id) == :distinct
      }
    }
  }

  proposal.shades.keys().flat_map(color_id => {
    shade = pairs.swatch_after(register, proposal.shades, color_id).shade
    clearing.neighbors_of(register, color_id).map(id => {
      neighbor = pairs.swatch_after(register, proposal.shades, id).shade
      Ground { color_id, neighbor, reviewer_ids: clearing.reviewers_of(register, shade, neighbor) }
    })
  })
}

// More judgments may have come since, but none has gone, and there's no new shade beside any color.
pub fn still_hold(shown: [Ground], current: [Ground]) -> Bool {
  claim if result {
    every ground in shown {
      every id in ground.reviewer_ids {
        current.any(
          it => it.color_id == ground.color_id
            and it.neighbor == ground.neighbor
            and it.reviewer_ids.has(id)
        )
      }
    }
  }

  claim if shown == current { result }

  (then, now) = (one_by_one(shown), one_by_one(current))
  (standing, shown_pairs) = (Set.of(now), Set.of(then.map(it => it.pair)))
  none_has_gone = then.all(it => standing.has(it))
  no_pair_is_new = now.all(it => shown_pairs.has(it.pair))
  none_has_gone and no_pair_is_new
}

data JudgedPair { color_id: Text, neighbor: Shade }

// One person's part in a ground.
data Word { pair: JudgedPair, reviewer_id: Text }

fn Ground.word_of(self, reviewer_id: Text) -> Word {
  Word { pair: JudgedPair { color_id: @color_id, neighbor: @neighbor }, reviewer_id }
}

fn one_by_one(grounds: [Ground]) -> List<Word> {
  claim every ground in grounds {
    every id in ground.reviewer_ids { result.has(ground.word_of(id)) }
  }

  claim every word in result {
    grounds.any(
      it => it.color_id == word.pair.color_id
        and it.neighbor == word.pair.neighbor
        and it.reviewer_ids.has(word.reviewer_id)
    )
  }

  grounds.flat_map(ground => ground.reviewer_ids.map(id => ground.word_of(id)))
}
