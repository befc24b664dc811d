// How standings and verdicts are shown. Each has its own words and icon, so that none depends on
// telling colors apart.
import icons { Icon }
import ../../src/clearing { Standing }
import ../../src/pairs { Tally }
import ../../src/register { Verdict }

pub table standing_label(standing: Standing) -> Str {
  :same_shade   => "Same shade"
  :too_alike    => "Too alike"
  :unjudged     => "Needs judgment"
  :needs_second => "Needs a second person"
  :cleared      => "Cleared"
}

pub table verdict_words(verdict: Verdict) -> Str {
  :distinct => "can tell them apart"
  :alike    => "can't tell them apart"
}

pub view StandingBadge(standing: Standing, label: Str? = none) {
  <span class="badge standing standing-{standing.name}">
    match standing {
      :same_shade | :too_alike => <Icon name={icons.triangle_alert}/>
      :unjudged => <Icon name={icons.circle_dashed}/>
      :needs_second => <Icon name={icons.users}/>
      :cleared => <Icon name={icons.check}/>
    }
    {label else standing_label(standing)}
  </span>
}

pub fn left_to_settle(tally: Tally) -> Int { tally.needs_second + tally.unjudged + tally.clashing }

// Says what's left to settle among some pairs, or else that they're all cleared.
pub view TallyBadges(tally: Tally) {
  <span class="tally">
    if tally.clashing > 0 {
      <StandingBadge standing={:too_alike} label="{tally.clashing} too alike"/>
    }
    if tally.unjudged > 0 {
      <StandingBadge standing={:unjudged} label="{tally.unjudged} to judge"/>
    }
    if tally.needs_second > 0 {
      <StandingBadge standing={:needs_second} label="{tally.needs_second} for a second person"/>
    }
    if left_to_settle(tally) == 0 and tally.cleared > 0 {
      <StandingBadge standing={:cleared} label="All cleared"/>
    }
  </span>
}

pub view VerdictIcon(verdict: Verdict) {
  match verdict {
    :distinct => <Icon name={icons.eye}/>
    :alike => <Icon name={icons.eye_off}/>
  }
}
