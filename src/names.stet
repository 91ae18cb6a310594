// Domain names, in one spelling: lower case, and with no final dot.
part lemmas/names

const max_name_bytes = 253
const max_label_bytes = 63

// Its first label may be `*`, which makes it a wildcard.
pub type Name { spelling: Text }
pub Name is Equal, Ordered

pub Name is Shown {
  fn text(self) -> Text { @spelling }
}

pub Name is FromText {
  misfit = "must be a full domain name in ASCII, such as www.example.com"

  fn read(text: Str) -> Name? {
    claim if result is some(name) { name.is_well_formed() }

    spelling = text.trim_suffix(".").lower_ascii()
    labels = (spelling.strip_prefix("*.") else spelling).split('.').list()

    // An alias to "192.0.2.1" is a common slip, and no top-level domain is a number.
    ends_in_number = (try labels.last()).bytes.all(byte => byte.is_digit())
    if spelling.size > max_name_bytes or not labels.all(is_label) or ends_in_number { return none }
    prove every i in 1..spelling.size {
      spelling[i - 1] != '.' or (spelling[i] != '.' and spelling[i] != '*')
    } by {
      spec rest = spelling.strip_prefix("*.") else spelling
      label_follows_dot(rest.bytes, i - (spelling.size - rest.size))
    }

    Name { spelling }
  }
}

fn is_label(label: Str) -> Bool {
  1 <= label.size <= max_label_bytes
    and label.bytes.all(byte => byte is 'a'..='z' | '0'..='9' | '-' | '_')
}

pub fn Name.size(self) -> Size { @spelling.size }

pub fn Name.is_wildcard(self) -> Bool { @spelling.starts_with("*.") }

pub fn Name.parent(self) -> Name? {
  claim if result is some(above) { above.size() < @size() }

  Name { spelling: try @spelling.cut('.').1 }
}

// Returns the names above this one, nearest first.
pub fn Name.ancestors(self) -> List<Name> {
  claim result.first() == @parent()
  claim every i in 0..result.size { result.get(i + 1) == result[i].parent() }
  claim every other: Name { result.has(other) == @is_below(other) }
  claim every j in 0..result.size {
    every i in 0..j { result[i].size() > result[j].size() }
  }

  var found = List<Name>(), next = @parent()
  while next is some(ancestor) {
    invariant every i in 0..found.size {
      found[i].parent() == if i + 1 < found.size { some(found[i + 1]) } else { next }
    }

    invariant every other: Name {
      @is_below(other) == (found.has(other) or (next is some(rest) and rest.is_within(other)))
    }

    invariant every j in 0..found.size {
      every i in 0..j { found[i].size() > found[j].size() }
    }

    found.push(ancestor)
    next = ancestor.parent()
  }

  found
}

// Returns this name, and then those above it.
pub fn Name.levels(self) -> List<Name> {
  claim result.first() == self
  claim every i in 0..result.size { result.get(i + 1) == result[i].parent() }
  claim every other: Name { result.has(other) == @is_within(other) }

  [self] + @ancestors()
}

// Returns the wildcard just below this name, or none if no name can be below it.
pub fn Name.wildcard(self) -> Name? {
  claim if result is some(below) { below.parent() == self and below.is_wildcard() }

  if @is_wildcard() or @spelling.size + 2 > max_name_bytes { return none }
  Name { spelling: "*.{@spelling}" }
}

// A domain is within itself.
pub fn Name.is_within(self, domain: Name) -> Bool {
  @spelling.strip_suffix(domain.spelling) is some(front) and (front == "" or front.ends_with("."))
}

pub spec fn Name.is_below(self, other: Name) -> Bool {
  @parent() is some(above) and above.is_within(other)
}

// Says whether this is `name`, or a wildcard whose parent is above `name`.
pub spec fn Name.stands_for(self, name: Name) -> Bool {
  self == name or (@is_wildcard() and @parent() is some(above) and name.is_below(above))
}

// This is true of any name that DNS allows, whether or not `read` would take it.
pub spec fn Name.is_well_formed(self) -> Bool {
  @spelling.size <= 253 and not @spelling.starts_with(".") and every i in 1..@spelling.size {
    @spelling[i - 1] != '.' or (@spelling[i] != '.' and @spelling[i] != '*')
  }
}
