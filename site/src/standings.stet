// How standings and verdicts are shown. Each has its own words and icon, so that none depends on
// telling colors apart.
import icons { Icon }
import ../../src/clearing { Standing }
import ../../src/register { Verdict }

pub table standing_label(standing: Standing) -> Str {
  :same_shade => "Same shade"
  :too_alike  => "Too alike"
  :unjudged   => "Needs judgment"
  :cleared    => "Cleared"
}

pub table verdict_words(verdict: Verdict) -> Str {
  :distinct => "can tell them apart"
  :alike    => "can't tell them apart"
}

pub view StandingBadge(standing: Standing, label: Str? = none) {
  <span class="badge standing standing-{standing.name}">
    match standing {
      :same_shade | :too_alike => <Icon name={icons.triangle_alert}/>
      :unjudged => <Icon name={icons.circle_dashed}/>
      :cleared => <Icon name={icons.check}/>
    }
    {label else standing_label(standing)}
  </span>
}

pub view VerdictIcon(verdict: Verdict) {
  match verdict {
    :distinct => <Icon name={icons.eye}/>
    :alike => <Icon name={icons.eye_off}/>
  }
}
