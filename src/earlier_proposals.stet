// Proposals as they were saved when each had one color. They're converted as they're read.
import server/store
import ../share/shades { Shade }
import ./register { Clearance, Closing, Color, NamedShade, Outcome, Proposal, Remark, one_shade }

pub data ClearanceV1 { name: Text, shade: Shade, reviewer_ids: List<Text> }

pub data ClosingV1 {
  outcome: Outcome,
  by_id: Text,
  at: Moment,
  note: Remark,
  color: Color,
  clearances: List<ClearanceV1> = [],
}

pub data ProposalV1 {
  color_id: Text,
  shade: Shade,
  reason: Remark,
  author_id: Text,
  at: Moment,
  closing: ClosingV1? = none,
}

pub ProposalV1 is store.Row

pub fn ProposalV1.upgraded(self) -> Proposal {
  Proposal {
    shades: one_shade(@color_id, @shade),
    reason: @reason,
    author_id: @author_id,
    at: @at,
    closing: @closing.map(it => it.upgraded(@color_id, @shade)),
  }
}

fn ClosingV1.upgraded(self, color_id: Str, shade: Shade) -> Closing {
  var colors = Map<Text, Color>()
  colors[color_id] = @color
  clearances = @clearances.map(it => Clearance {
    first: NamedShade { name: @color.name, shade },
    second: NamedShade { name: it.name, shade: it.shade },
    reviewer_ids: it.reviewer_ids,
  })

  Closing { outcome: @outcome, by_id: @by_id, at: @at, note: @note, colors, clearances }
}
