// Objections to pairs that are nearly a proposal's own. They don't count against it, since a
// judgment is about exact shades, but a keeper has to have seen them.
import ../share/shades { Shade, hex }
import ../share/wording
import ./account
import ./clearing
import ./pairs
import ./register { JudgmentKey, Proposal, Register, judgment_key }
import ./state { Names }

const max_distance = 16

fn is_near(a: Int, b: Int) -> Bool {
  (a / 0x10000 - b / 0x10000).abs() <= max_distance
    and (a / 0x100 % 0x100 - b / 0x100 % 0x100).abs() <= max_distance
    and (a % 0x100 - b % 0x100).abs() <= max_distance
}

pub proof fn nearness_goes_by_channel(r1: u8, g1: u8, b1: u8, r2: u8, g2: u8, b2: u8) {
  claim is_near(Int(r1) * 0x10000 + Int(g1) * 0x100 + b1, Int(r2) * 0x10000 + Int(g2) * 0x100 + b2)
    == (-16 <= Int(r1) - r2 <= 16 and -16 <= Int(g1) - g2 <= 16 and -16 <= Int(b1) - b2 <= 16)
}

// The objections that a proposal warns of.
pub fn near(register: Register, proposal: Proposal) -> List<JudgmentKey> {
  claim every key: JudgmentKey { result.has(key) == is_due(register, proposal, key) }

  at_stake = pairs.at_stake(register, proposal.shades)
  proposed = proposal.shades.values()
  prove every pair in at_stake { proposed.has(pair.0.shade) }
  prove every key: JudgmentKey {
    every pair in at_stake {
      if register.judgments.row(key)?.verdict == :alike
          and bears_on(register, key, pair.0.shade, pair.1.shade) {
        is_due(register, proposal, key)
      }
    }
  }

  register.judgments.all().keys().filter(key => {
    proposed.any(shade => is_near(key.0, shade) or is_near(key.1, shade))
      and register.judgments.get(key)?.verdict == :alike
      and at_stake.any(((a, b)) => bears_on(register, key, a.shade, b.shade))
  })
}

pub spec fn is_due(register: Register, proposal: Proposal, key: JudgmentKey) -> Bool {
  register.judgments.row(key)?.verdict == :alike and any shade: Shade {
    any other: Shade {
      clearing.would_meet(register, proposal.shades, shade, other)
        and ((is_near(key.0, shade) and is_near(key.1, other))
          or (is_near(key.1, shade) and is_near(key.0, other)))
        and clearing.verdict_of(register, shade, other, key.2) is none
    }
  }
}

// Whether a judgment is of a pair near this one, by someone who hasn't judged this one.
fn bears_on(register: Register, key: JudgmentKey, shade: Shade, neighbor: Shade) -> Bool {
  (a, b, reviewer_id) = key
  ((is_near(a, shade) and is_near(b, neighbor)) or (is_near(b, shade) and is_near(a, neighbor)))
    and not register.judgments.has(judgment_key(shade, neighbor, reviewer_id))
}

pub fn warnings(
  names: Names,
  register: Register,
  proposal: Proposal,
  keys: [JudgmentKey],
) -> List<Text> {
  at_stake = pairs.at_stake(register, proposal.shades)
  words = wording.of(proposal.shades.values())
  keys.map(key => {
    (a, b, reviewer_id) = key
    against =
      at_stake.filter(((first, second)) => bears_on(register, key, first.shade, second.shade))
    (own, other) = if is_near(a, against[0].0.shade) { (a, b) } else { (b, a) }
    objection = "{account.name_of(names, reviewer_id)} can't tell {hex(own)} from {hex(other)}"
    "{objection}, and {words.say(:not_judged, against.map(it => (it.0.name, it.1.name)))}."
  })
}
