// A prize's icon and words, which look the same wherever prizes are listed.
import icons { Icon }
import ../rules/odds { Outcome }

pub type PrizeKind = featured | other | gift

pub fn kind_of(outcome: Outcome) -> PrizeKind? {
  match outcome {
    :miss => none
    :featured => :featured
    :other => :other
  }
}

pub view PrizeLabel(kind: PrizeKind, children: view()) {
  <span class="prize {kind.name}">
    match kind {
      :featured => <Icon name={icons.star}/>
      :other => <Icon name={icons.diamond}/>
      :gift => <Icon name={icons.gift}/>
    }
    children()
  </span>
}
