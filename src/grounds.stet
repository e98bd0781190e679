// Finds the records behind a verdict.
part of books

fn Books.grounds_for(self, verdict: Verdict, secrets: [Secret], desks: [Desk]) -> List<RecordId> {
  proved require every secret in secrets { @families.is_lineage(secret.lineage) }
  proved require every desk in desks { @is_desk(desk) }
  claim every id: RecordId {
    result.has(id)
      == (verdict is not :free and any desk in desks { @clash_cites(verdict, secrets, desk, id) })
  }

  if verdict is :free { return [] }
  var grounds = Set<RecordId>()
  for done, desk in desks {
    invariant every id: RecordId {
      grounds.has(id) == any i in 0..done { @clash_cites(verdict, secrets, desks[i], id) }
    }

    clashes = secrets.filter(secret => wall.weigh(secret, desk) == verdict)
    prove every id: RecordId {
      @clash_cites(verdict, secrets, desk, id) == any secret in clashes { @cites(secret, desk, id) }
    }

    if not clashes.is_empty() { @cite(edit grounds, clashes, desk) }
  }

  grounds.keys().sorted()
}

// A secret clashes with all that a desk trades under one company, its scope. Going by scope avoids
// pairing each secret with each trade. Each scope has the lineages of its secrets and its trades.
type Scopes = Map<Company, List<Lineage>>

// Adds the records that set these secrets against a desk.
fn Books.cite(self, edit grounds: Set<RecordId>, secrets: [Secret], desk: Desk) {
  proved require @is_desk(desk)
  proved require every secret in secrets {
    @families.is_lineage(secret.lineage) and desk.reach.has(scope_of(secret, desk))
  }

  claim every id: RecordId {
    grounds.has(id) == ((old grounds).has(id) or any secret in secrets { @cites(secret, desk, id) })
  }

  @cite_deals(edit grounds, secrets)
  var scopes = @scopes_of(secrets, desk)
  @cite_trades(edit grounds, edit scopes, desk)
  @cite_links(edit grounds, scopes)
  prove every id: RecordId {
    (any secret in secrets { @cites(secret, desk, id) })
      == ((any secret in secrets { @is_behind(secret, id) })
        or @is_trade_in(scopes, desk.trader, id)
        or @is_link_in(scopes, id))
  } by {
    @scopes_agree(secrets, desk, scopes, id)
  }
}

fn Books.cite_deals(self, edit grounds: Set<RecordId>, secrets: [Secret]) {
  claim every id: RecordId {
    grounds.has(id) == ((old grounds).has(id) or any secret in secrets { @is_behind(secret, id) })
  }

  for done, secret in secrets {
    invariant every id: RecordId {
      grounds.has(id) == ((old grounds).has(id) or any i in 0..done { @is_behind(secrets[i], id) })
    }

    grounds.add(in_force(@deal_file(secret.deal).companies.get(secret.company())))
    grounds.extend(secret.insiders.map(insider => in_force(@insiders.get((insider, secret.deal)))))
  }
}

fn Books.scopes_of(self, secrets: [Secret], desk: Desk) -> Scopes {
  proved require every secret in secrets { @families.is_lineage(secret.lineage) }
  claim @has_lineages(result)
  claim every scope: Company {
    result.has(scope) == any secret in secrets { scope_of(secret, desk) == scope }
  }

  claim every scope: Company, company: Company {
    lists(result, scope, company) == any secret in secrets {
      scope_of(secret, desk) == scope and secret.lineage[0] == company
    }
  }

  var scopes = Scopes()
  for done, secret in secrets {
    invariant every scope: Company, company: Company {
      lists(scopes, scope, company) == any i in 0..done {
        scope_of(secrets[i], desk) == scope and secrets[i].lineage[0] == company
      }
    }

    scope = if desk.reach.has(secret.company()) { secret.company() } else { secret.family_head() }
    @add_to_scope(edit scopes, scope, secret.lineage)
  }

  scopes
}

fn Books.add_to_scope(self, edit scopes: Scopes, scope: Company, lineage: Lineage) {
  claim if @has_lineages(old scopes) and @families.is_lineage(lineage) { @has_lineages(scopes) }
  claim every other: Company {
    scopes.has(other) == ((old scopes).has(other) or other == scope)
  }

  claim every other: Company, company: Company {
    lists(scopes, other, company)
      == (lists(old scopes, other, company) or (other == scope and company == lineage[0]))
  }

  scopes.get_or_insert(scope, []).push(lineage)
}

// Cites each trade that's under a scope, and adds it to that scope.
fn Books.cite_trades(self, edit grounds: Set<RecordId>, edit scopes: Scopes, desk: Desk) {
  proved require @has_lineages(scopes), @is_desk(desk)
  claim @has_lineages(scopes)
  claim every scope: Company { scopes.has(scope) == (old scopes).has(scope) }
  claim every scope: Company, company: Company {
    lists(scopes, scope, company)
      == (lists(old scopes, scope, company)
        or (scopes.has(scope) and @trades_under(desk.trader, company, scope)))
  }

  claim every id: RecordId {
    grounds.has(id) == ((old grounds).has(id) or @is_trade_in(scopes, desk.trader, id))
  }

  keys = scopes.keys()
  for done, scope in keys {
    invariant every other: Company { scopes.has(other) == (old scopes).has(other) }
    invariant every other: Company, company: Company {
      lists(scopes, other, company)
        == (lists(old scopes, other, company)
          or (keys[..done].has(other) and @trades_under(desk.trader, company, other)))
    }

    invariant every id: RecordId {
      grounds.has(id)
        == ((old grounds).has(id) or any i in 0..done { @is_trade_under(keys[i], desk.trader, id) })
    }

    @cite_scope(edit grounds, edit scopes, scope, desk)
  }
}

fn Books.cite_scope(
  self,
  edit grounds: Set<RecordId>,
  edit scopes: Scopes,
  scope: Company,
  desk: Desk,
) {
  proved require @has_lineages(scopes), @is_desk(desk), scopes.has(scope)
  claim @has_lineages(scopes)
  claim every other: Company { scopes.has(other) == (old scopes).has(other) }
  claim every other: Company, company: Company {
    lists(scopes, other, company)
      == (lists(old scopes, other, company)
        or (other == scope and @trades_under(desk.trader, company, scope)))
  }

  claim every id: RecordId {
    grounds.has(id) == ((old grounds).has(id) or @is_trade_under(scope, desk.trader, id))
  }

  trades =
    desk.reach.get(scope) else panic("a desk reaches the scope of each secret that it clashes with")
  prove every traded: Company {
    trades.has(traded) == @trades_under(desk.trader, traded, scope)
  }

  for done, traded in trades {
    invariant every other: Company, company: Company {
      lists(scopes, other, company)
        == (lists(old scopes, other, company) or (other == scope and trades[..done].has(company)))
    }

    invariant every id: RecordId {
      grounds.has(id)
        == ((old grounds).has(id)
          or any i in 0..done { @coverage.row((desk.trader, trades[i])) == id })
    }

    grounds.add(in_force(@coverage.get((desk.trader, traded))))
    @add_to_scope(edit scopes, scope, @families.lineage(traded))
  }
}

fn Books.cite_links(self, edit grounds: Set<RecordId>, scopes: Scopes) {
  proved require @has_lineages(scopes)
  claim every id: RecordId {
    grounds.has(id) == ((old grounds).has(id) or @is_link_in(scopes, id))
  }

  for _, lineages in scopes {
    invariant every id: RecordId {
      grounds.has(id)
        == ((old grounds).has(id)
          or any scope: Company { not _rest.has(scope) and @is_link_of(scopes, scope, id) })
    }

    grounds.extend(@families.links_joining(lineages))
  }
}

fn in_force(record: RecordId?) -> RecordId {
  record else panic("secrets and desks come from records that are in force")
}
