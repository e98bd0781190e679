// The rule that says whether some people may talk, given what they know and what they trade.
import ./families { Lineage }
import ./names { Deal, Person }

pub type Verdict = free | chaperone | refused

// One company of one deal, and those in the room who know of that deal.
pub data Secret { deal: Deal, lineage: Lineage, insiders: List<Person> }

// One company that someone in the room trades.
pub data Duty { trader: Person, lineage: Lineage }

// How a company that's traded stands to a deal's company.
type Tie =
  | restricted   // It's that company, or a subsidiary at any remove.
  | same_family  // It's a parent, a sister or a cousin.
  | unrelated

fn tie_between(secret: Secret, duty: Duty) -> Tie {
  if duty.lineage.has(secret.lineage[0]) { return :restricted }
  if duty.lineage.last() == secret.lineage.last() { :same_family } else { :unrelated }
}

table verdict_for(tie: Tie, is_trader_in_on_deal: Bool) -> Verdict {
  :restricted  | false => :refused
  :restricted  | true  => :chaperone
  :same_family | false => :chaperone
  :same_family | true  => :free
  :unrelated   | _     => :free
}

// The verdict that one secret and one duty call for.
pub fn weigh(secret: Secret, duty: Duty) -> Verdict {
  tie = tie_between(secret, duty)

  // A trader who is the only one to know has nobody to hear it from.
  if secret.insiders.all(insider => insider == duty.trader) { return :free }
  verdict_for(tie, secret.insiders.has(duty.trader))
}

spec fn trades_restricted(secret: Secret, duty: Duty) -> Bool {
  any owner in duty.lineage { owner == secret.lineage[0] }
}

spec fn trades_in_family(secret: Secret, duty: Duty) -> Bool {
  duty.lineage[duty.lineage.size - 1] == secret.lineage[secret.lineage.size - 1]
}

spec fn meets_insider(secret: Secret, duty: Duty) -> Bool {
  any insider in secret.insiders { insider != duty.trader }
}

// An insider could tip off someone who trades the shares.
pub spec fn breaches(secret: Secret, duty: Duty) -> Bool {
  meets_insider(secret, duty)
    and trades_restricted(secret, duty)
    and not secret.insiders.has(duty.trader)
}

pub spec fn conflicts(secret: Secret, duty: Duty) -> Bool {
  meets_insider(secret, duty)
    and (trades_restricted(secret, duty)
      or (trades_in_family(secret, duty) and not secret.insiders.has(duty.trader)))
}

// The strictest verdict that any pair calls for.
pub fn judge(secrets: [Secret], duties: [Duty]) -> Verdict {
  // **The wall.** A call is refused exactly when there's a breach, and is free exactly when there's
  // no conflict at all.
  claim (result is :refused) == any secret in secrets {
    any duty in duties { breaches(secret, duty) }
  }

  claim (result is :free) == every secret in secrets {
    every duty in duties { not conflicts(secret, duty) }
  }

  if calls_for(:refused, secrets, duties) { return :refused }
  if calls_for(:chaperone, secrets, duties) { :chaperone } else { :free }
}

fn calls_for(verdict: Verdict, secrets: [Secret], duties: [Duty]) -> Bool {
  secrets.any(secret => duties.any(duty => weigh(secret, duty) == verdict))
}
