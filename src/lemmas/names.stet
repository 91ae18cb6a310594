// How names sit inside one another, worked out from their spellings.
part of names

pub proof fn within_by_parent(name: Name, domain: Name) {
  claim name.is_within(domain) == (name == domain or name.is_below(domain))
  claim if name.is_below(domain) { domain.size() < name.size() }
}

pub proof fn domains_of_a_name_nest(name: Name, one: Name, other: Name) {
  claim if name.is_within(one) and name.is_within(other) {
    one.is_within(other) or other.is_within(one)
  }
}

pub proof fn parent_has_a_wildcard(name: Name) {
  claim if name.is_well_formed() and name.parent() is some(above) {
    above.is_well_formed() and above.wildcard() is not none
  }
}

proof fn label_follows_dot(text: [u8], at: Int) {
  require every label in text.parts('.') { label.size > 0 and label[0] != '*' }
  claim if 0 <= at < text.size and (at == 0 or text[at - 1] == '.') {
    text[at] != '.' and text[at] != '*'
  }

  if 0 < at < text.size and text[at - 1] == '.' { parts_join(text[..at - 1], '.', text[at..]) }
}
