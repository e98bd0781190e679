// The rule that says whether some people may talk, given what they know and what they trade.
import ./families { Lineage }
import ./names { Company, Deal, Person }

pub type Verdict = free | chaperone | refused

// One company of one deal, and those in the room who know of that deal.
pub data Secret { deal: Deal, lineage: Lineage, insiders: List<Person> }

// Each company that someone trades and every owner above those, with what they trade under it.
pub type Reach = Map<Company, List<Company>>

// One person's duties. All the rooms that they're in share one `reach`.
pub data Desk { trader: Person, reach: Frozen<Reach> }

// About how much memory it takes.
pub fn Desk.rough_bytes(self) -> Int {
  var bytes = 400
  for _, trades in @reach.value { bytes += 300 + 60 * trades.size }
  bytes
}

// The closest that a desk comes to a deal's company.
type Tie =
  | restricted   // It trades that company, or a subsidiary at any remove.
  | same_family  // It trades a parent, a sister or a cousin.
  | unrelated

pub fn Secret.company(self) -> Company { @lineage[0] }
pub fn Secret.family_head(self) -> Company { @lineage[@lineage.size - 1] }

fn tie_between(secret: Secret, desk: Desk) -> Tie {
  if desk.reach.has(secret.company()) { return :restricted }
  if desk.reach.has(secret.family_head()) { :same_family } else { :unrelated }
}

table verdict_for(tie: Tie, is_trader_in_on_deal: Bool) -> Verdict {
  :restricted  | false => :refused
  :restricted  | true  => :chaperone
  :same_family | false => :chaperone
  :same_family | true  => :free
  :unrelated   | _     => :free
}

// The verdict that one secret and one desk call for.
pub fn weigh(secret: Secret, desk: Desk) -> Verdict {
  claim result == weight_of(secret, desk)

  tie = tie_between(secret, desk)

  // A trader who is the only one to know has nobody to hear it from.
  if secret.insiders.all(insider => insider == desk.trader) { return :free }
  verdict_for(tie, secret.insiders.has(desk.trader))
}

spec fn trades_restricted(secret: Secret, desk: Desk) -> Bool { desk.reach.has(secret.lineage[0]) }

spec fn trades_in_family(secret: Secret, desk: Desk) -> Bool {
  desk.reach.has(secret.lineage[secret.lineage.size - 1])
}

spec fn meets_insider(secret: Secret, desk: Desk) -> Bool {
  any insider in secret.insiders { insider != desk.trader }
}

// An insider could tip off someone who trades the shares.
pub spec fn breaches(secret: Secret, desk: Desk) -> Bool {
  meets_insider(secret, desk)
    and trades_restricted(secret, desk)
    and not secret.insiders.has(desk.trader)
}

pub spec fn conflicts(secret: Secret, desk: Desk) -> Bool {
  meets_insider(secret, desk)
    and (trades_restricted(secret, desk)
      or (trades_in_family(secret, desk) and not secret.insiders.has(desk.trader)))
}

pub spec fn weight_of(secret: Secret, desk: Desk) -> Verdict {
  if breaches(secret, desk) {
    :refused
  } else if conflicts(secret, desk) {
    :chaperone
  } else {
    :free
  }
}

// The strictest verdict that any pair calls for.
pub fn judge(secrets: [Secret], desks: [Desk]) -> Verdict {
  // **The wall.** A call is refused exactly when there's a breach, and is free exactly when there's
  // no conflict at all.
  claim (result is :refused) == any secret in secrets {
    any desk in desks { breaches(secret, desk) }
  }

  claim (result is :free) == every secret in secrets {
    every desk in desks { not conflicts(secret, desk) }
  }

  if any_pair_weighs(:refused, secrets, desks) { return :refused }
  if any_pair_weighs(:chaperone, secrets, desks) { :chaperone } else { :free }
}

fn any_pair_weighs(verdict: Verdict, secrets: [Secret], desks: [Desk]) -> Bool {
  secrets.any(secret => desks.any(desk => weigh(secret, desk) == verdict))
}
