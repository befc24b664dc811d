// Which pairs have to be cleared, and when one is.
import ../share/shades { Shade }
import ./register { Judgment, JudgmentKey, NewShades, Proposal, Register, Verdict, judgment_key }

// These go from worst to best. Only a proposed shade's pair can be `needs_second`.
pub type Standing = same_shade | too_alike | unjudged | needs_second | cleared

pub fn judgments_of(register: Register, a: Shade, b: Shade) -> List<Judgment> {
  claim every judgment: Judgment {
    result.has(judgment) == any reviewer_id: Text {
      register.judgments.row((min(a, b), max(a, b), reviewer_id)) == judgment
    }
  }

  judgment_keys(register, a, b).filter_map(key => register.judgments.get(key))
}

// The ids of those who have judged a pair.
pub fn reviewers_of(register: Register, a: Shade, b: Shade) -> List<Text> {
  claim every id: Text {
    result.has(id) == (verdict_of(register, a, b, id) is not none)
  }

  judgment_keys(register, a, b).map(key => key.2)
}

fn judgment_keys(register: Register, a: Shade, b: Shade) -> List<JudgmentKey> {
  register.judgments.keys_in(:under((min(a, b), max(a, b))))
}

pub fn standing(register: Register, a: Shade, b: Shade) -> Standing {
  claim (result == :cleared) == is_cleared(register, a, b)
  claim (result == :same_shade) == (a == b)
  claim (result == :too_alike) == (a != b and someone_says(register, a, b, :alike))
  claim (result == :unjudged)
    == (a != b and every reviewer_id: Text { verdict_of(register, a, b, reviewer_id) is none })

  if a == b { return :same_shade }
  if has_verdict(register, a, b, :alike) { return :too_alike }
  if has_verdict(register, a, b, :distinct) { :cleared } else { :unjudged }
}

// How a pair stands as part of this person's proposal, or with none, anywhere else.
pub fn standing_for(register: Register, a: Shade, b: Shade, proposer_id: Str?) -> Standing {
  claim result
    == if proposer_id is some(id)
        and is_cleared(register, a, b)
        and not another_can_tell(register, a, b, id) {
          :needs_second
        } else {
          standing(register, a, b)
        }

  found = standing(register, a, b)
  id = proposer_id else return found
  if found == :cleared and not has_second(register, a, b, id) { :needs_second } else { found }
}

fn has_verdict(register: Register, a: Shade, b: Shade, verdict: Verdict) -> Bool {
  claim result == someone_says(register, a, b, verdict)

  judgment_keys(register, a, b).any(key => register.judgments.get(key)?.verdict == verdict)
}

pub fn is_ready(register: Register, proposal: Proposal) -> Bool {
  changes_anything(register, proposal.shades)
    and all_fit(register, proposal.shades)
    and is_seconded(register, proposal.shades, proposal.author_id)
}

// Other adoptions may have given a proposal's colors the very shades that it asks for.
pub fn changes_anything(register: Register, shades: NewShades) -> Bool {
  claim result == any id, shade in shades { register.colors.row(id)?.shade != shade }

  shades.any((id, shade) => register.colors.get(id)?.shade != shade)
}

// The shade that a color would have if these were adopted.
pub fn shade_after(register: Register, shades: NewShades, color_id: Str) -> Shade? {
  claim result == shade_left(register, shades, color_id)

  color = try register.colors.get(color_id)
  shades.get(color_id) else color.shade
}

// Whether each of these shades is cleared against its color's neighbors, as they would be then.
pub fn all_fit(register: Register, shades: NewShades) -> Bool {
  claim result == every id, shade in shades {
    every other_id: Text {
      if share_a_chart(register, id, other_id) {
        shade_left(register, shades, other_id) is some(other) and is_cleared(register, shade, other)
      }
    }
  }

  shades.all((id, shade) => neighbors_of(register, id).all(other_id => {
    shade_after(register, shades, other_id) is some(other)
      and standing(register, shade, other) == :cleared
  }))
}

// Whether this shade is cleared against a color's neighbors, as they are in `register`.
pub fn fits(register: Register, color_id: Str, shade: Shade) -> Bool {
  claim result == every other_id: Text {
    if share_a_chart(register, color_id, other_id) {
      register.colors.row(other_id) is some(other) and is_cleared(register, shade, other.shade)
    }
  }

  neighbors_of(register, color_id).all(id => is_cleared_against(register, shade, id))
}

fn is_cleared_against(register: Register, shade: Shade, color_id: Str) -> Bool {
  claim result
    == (register.colors.row(color_id) is some(other) and is_cleared(register, shade, other.shade))

  register.colors.get(color_id) is some(color)
    and standing(register, shade, color.shade) == :cleared
}

// Whether someone other than its proposer can tell each of a proposal's pairs apart.
pub fn is_seconded(register: Register, shades: NewShades, proposer_id: Str) -> Bool {
  claim result == every id, shade in shades {
    every other_id: Text {
      if share_a_chart(register, id, other_id) {
        shade_left(register, shades, other_id) is some(other)
          and another_can_tell(register, shade, other, proposer_id)
      }
    }
  }

  shades.all((id, shade) => neighbors_of(register, id).all(other_id => {
    shade_after(register, shades, other_id) is some(other)
      and has_second(register, shade, other, proposer_id)
  }))
}

fn has_second(register: Register, a: Shade, b: Shade, proposer_id: Str) -> Bool {
  claim result == another_can_tell(register, a, b, proposer_id)

  judgment_keys(register, a, b)
    .any(key => key.2 != proposer_id and register.judgments.get(key)?.verdict == :distinct)
}

// Every two colors that share a chart, where at least one would take a new shade. That one comes
// first, or if both would, the older.
pub fn pair_ids(register: Register, shades: NewShades) -> List<(Text, Text)> {
  claim every a: Text {
    every b: Text {
      result.has((a, b))
        == (shades.has(a) and share_a_chart(register, a, b) and (not shades.has(b) or a < b))
    }
  }

  shades.keys().flat_map(id => pairs_led_by(register, shades, id))
}

fn pairs_led_by(register: Register, shades: NewShades, id: Text) -> List<(Text, Text)> {
  claim every pair in result {
    pair.0 == id and share_a_chart(register, id, pair.1) and (not shades.has(pair.1) or id < pair.1)
  }

  claim every b: Text {
    if share_a_chart(register, id, b) and (not shades.has(b) or id < b) { result.has((id, b)) }
  }

  others = neighbors_of(register, id).filter(other_id => not shades.has(other_id) or id < other_id)
  others.map(other_id => (copy id, copy other_id))
}

// The ids of the colors that share a chart with this one, each once.
pub fn neighbors_of(register: Register, color_id: Str) -> List<Text> {
  claim every other_id: Text {
    result.has(other_id) == share_a_chart(register, color_id, other_id)
  }

  beside = colors_in(register, charts_listing(register, color_id))
  register.colors.all().keys().filter(id => id != color_id and beside.has(id))
}

fn charts_listing(register: Register, color_id: Str) -> List<Text> {
  claim every id: Text { result.has(id) == lists(register, id, color_id) }

  register.charts.all().keys().filter(id => register.chart_lists(id, color_id))
}

fn colors_in(register: Register, chart_ids: [Text]) -> Set<Text> {
  claim every color_id: Text {
    result.has(color_id) == any id: Text { chart_ids.has(id) and lists(register, id, color_id) }
  }

  Set.of(chart_ids.flat_map(id => colors_of(register, id)))
}

fn colors_of(register: Register, chart_id: Str) -> List<Text> {
  claim every color_id: Text { result.has(color_id) == lists(register, chart_id, color_id) }

  register.charts.get(chart_id)?.color_ids else []
}

// ## The brief's rules, which the code above is proved against

spec fn is_cleared(register: Register, a: Shade, b: Shade) -> Bool {
  a != b and someone_says(register, a, b, :distinct) and not someone_says(register, a, b, :alike)
}

spec fn someone_says(register: Register, a: Shade, b: Shade, verdict: Verdict) -> Bool {
  any reviewer_id: Text { verdict_of(register, a, b, reviewer_id) == verdict }
}

spec fn another_can_tell(register: Register, a: Shade, b: Shade, proposer_id: Str) -> Bool {
  any reviewer_id: Text {
    reviewer_id != proposer_id and verdict_of(register, a, b, reviewer_id) == :distinct
  }
}

pub spec fn verdict_of(register: Register, a: Shade, b: Shade, reviewer_id: Text) -> Verdict? {
  register.judgments.row((min(a, b), max(a, b), reviewer_id))?.verdict
}

pub spec fn shade_left(register: Register, shades: NewShades, color_id: Str) -> Shade? {
  color = try register.colors.row(color_id)
  if shades.has(color_id) { shades.get(color_id) } else { color.shade }
}

// Whether adopting these shades would leave `a`, which is one of them, in a chart with `b`.
pub spec fn would_meet(register: Register, shades: NewShades, a: Shade, b: Shade) -> Bool {
  any id: Text {
    (register.colors.row(id) is not none and shades.get(id) == a) and any other_id: Text {
      share_a_chart(register, id, other_id) and shade_left(register, shades, other_id) == b
    }
  }
}

pub spec fn share_a_chart(register: Register, color_id: Str, other_id: Str) -> Bool {
  other_id != color_id and register.colors.row(other_id) is not none and any id: Text {
    lists(register, id, color_id) and lists(register, id, other_id)
  }
}

spec fn lists(register: Register, chart_id: Str, color_id: Str) -> Bool {
  register.charts.row(chart_id) is some(chart) and chart.color_ids.has(color_id)
}

pub proof fn either_way_round(register: Register, proposer_id: Text) {
  claim every a: Shade {
    every b: Shade {
      standing_for(register, a, b, proposer_id) == standing_for(register, b, a, proposer_id)
    }
  }
}

// Going through a proposal's colors comes to the same as going through its pairs of shades.
pub proof fn goes_by_pairs(register: Register, shades: NewShades, proposer_id: Text) {
  require every id, _ in shades { register.colors.row(id) is not none }
  claim (all_fit(register, shades) and is_seconded(register, shades, proposer_id))
    == every a: Shade {
      every b: Shade {
        if would_meet(register, shades, a, b) {
          standing_for(register, a, b, proposer_id) == :cleared
        }
      }
    }

  prove every id, shade in shades {
    every other_id: Text {
      if share_a_chart(register, id, other_id) {
        shade_left(register, shades, other_id) is some(other)
          and would_meet(register, shades, shade, other)
      }
    }
  }
}

// What was cleared for a proposal is cleared in the register that its adoption leaves.
pub proof fn stays_cleared(before: Register, after: Register, proposal: Proposal) {
  require identical(before.charts, after.charts) and identical(before.judgments, after.judgments)
  require every id: Text {
    after.colors.row(id)?.shade == shade_left(before, proposal.shades, id)
  }

  require all_fit(before, proposal.shades)
    and is_seconded(before, proposal.shades, proposal.author_id)
  claim all_fit(after, proposal.shades) and is_seconded(after, proposal.shades, proposal.author_id)
  claim every id, shade in proposal.shades { fits(after, id, shade) }

  prove every a: Text {
    every b: Text { share_a_chart(after, a, b) == share_a_chart(before, a, b) }
  }

  prove every id: Text {
    shade_left(after, proposal.shades, id) == shade_left(before, proposal.shades, id)
  }
}

// The harm that this app is for: a new shade never lands in a chart beside its twin, or beside one
// that anybody has said they can't tell it from.
pub proof fn nobody_is_overruled(
  register: Register,
  chart_id: Text,
  color_id: Text,
  other_id: Text,
  shade: Shade,
  reader_id: Text,
) {
  claim if fits(register, color_id, shade)
      and other_id != color_id
      and lists(register, chart_id, color_id)
      and lists(register, chart_id, other_id)
      and register.colors.row(other_id) is some(other) {
    other.shade != shade
      and register.judgments.row(judgment_key(shade, other.shade, reader_id))?.verdict != :alike
      and register.judgments.row(judgment_key(other.shade, shade, reader_id))?.verdict != :alike
  }
}

// Nor is an objection ever overlooked, whichever way round it was saved or is asked about.
pub proof fn every_objection_shows(register: Register, a: Shade, b: Shade, reviewer_id: Text) {
  claim if register.is_filed_in_order()
      and register.judgments.row((a, b, reviewer_id))?.verdict == :alike {
    standing(register, a, b) == :too_alike and standing(register, b, a) == :too_alike
  }
}
