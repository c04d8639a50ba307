// Every licence that has been given. Nothing gets in without being checked against the rest.
import ./terms { Catalog, Client, Terms, is_double_booked, is_listed }

// `id` is a contract's, or that of the request that was granted.
pub data Grant { id: Text, terms: Terms }

pub type Register { pub readonly catalog: Catalog, pub readonly grants: List<Grant> = [] }
  // An exclusive grant never overlaps another client's grant.
  claim every a in @grants {
    every b in @grants { not is_double_booked(@catalog, a.terms, b.terms) }
  }
  claim every grant in @grants { is_listed(@catalog, grant.terms) }

// These grants are in the way.
pub data Blocked { by: List<Grant> }

pub fn Register.new(catalog: Catalog) -> Register { Register { catalog } }

pub spec fn is_clear(register: Register, terms: Terms) -> Bool {
  every grant in register.grants { not is_double_booked(register.catalog, terms, grant.terms) }
}

pub spec fn in_the_way(catalog: Catalog, grants: [Grant], terms: Terms) -> [Grant] {
  grants.filter(grant => is_double_booked(catalog, terms, grant.terms))
}

// To this client the grants look the same. They may have other ids, and be for other strangers.
pub spec fn differ_only_in_names(a: [Grant], b: [Grant], client: Client) -> Bool {
  a.size == b.size and every at in 0..a.size {
    b[at].terms == Terms { ..a[at].terms, client: b[at].terms.client }
      and (a[at].terms.client.key == client.key) == (b[at].terms.client.key == client.key)
  }
}

// Returns the grants that can't stand beside these terms. This is the one check that contracts,
// requests, offers and trims all go through.
pub fn Register.blockers(self, terms: Terms) -> List<Grant> {
  claim every grant in @grants {
    if is_double_booked(@catalog, terms, grant.terms) { result.has(grant) }
  }

  claim every grant in result {
    @grants.has(grant) and is_double_booked(@catalog, terms, grant.terms)
  }

  claim identical(result, in_the_way(@catalog, @grants, terms))
  claim result.is_empty() == is_clear(self, terms)

  @grants.filter(grant => @catalog.clash(terms, grant.terms))
}

pub fn Register.add(edit self, grant: Grant) {
  proved require is_listed(@catalog, grant.terms)

  claim succeeds == is_clear(old self, grant.terms)
  claim @grants == if succeeds { old @grants + [grant] } else { old @grants }
  claim identical(@catalog, old @catalog)

  by = @blockers(grant.terms)
  if not by.is_empty() { fail Blocked { by } }
  @grants.push(grant)
}
