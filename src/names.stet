// Domain names, in one spelling: lower case, and with no final dot.

const max_name_bytes = 253
const max_label_bytes = 63

// Its first label may be `*`, which makes it a wildcard.
pub type Name { spelling: Text }
pub Name is Equal, Ordered

pub Name is Shown {
  fn text(self) -> Text { @spelling }
}

pub Name is FromText {
  misfit = "must be a full domain name in ASCII, such as www.example.com"

  fn read(text: Str) -> Name? {
    spelling = text.trim_suffix(".").lower_ascii()
    labels = (spelling.strip_prefix("*.") else spelling).split('.').list()

    // An alias to "192.0.2.1" is a common slip, and no top-level domain is a number.
    ends_in_number = (try labels.last()).bytes.all(byte => byte.is_digit())
    if spelling.size > max_name_bytes or not labels.all(is_label) or ends_in_number { return none }
    Name { spelling }
  }
}

fn is_label(label: Str) -> Bool {
  1 <= label.size <= max_label_bytes
    and label.bytes.all(byte => byte is 'a'..='z' | '0'..='9' | '-' | '_')
}

pub fn Name.size(self) -> Size { @spelling.size }

pub fn Name.is_wildcard(self) -> Bool { @spelling.starts_with("*.") }

pub fn Name.parent(self) -> Name? { Name { spelling: try @spelling.cut('.').1 } }

// Returns the names above this one, nearest first.
pub fn Name.ancestors(self) -> List<Name> {
  var found = List<Name>(), next = @parent()
  while next is some(ancestor) {
    found.push(ancestor)
    next = ancestor.parent()
  }

  found
}

// Returns this name, and then those above it.
pub fn Name.levels(self) -> List<Name> { [self] + @ancestors() }

// Returns the wildcard just below this name, or none if no name can be below it.
pub fn Name.wildcard(self) -> Name? {
  if @is_wildcard() or @spelling.size + 2 > max_name_bytes { return none }
  Name { spelling: "*.{@spelling}" }
}

// A domain is within itself.
pub fn Name.is_within(self, domain: Name) -> Bool {
  @spelling.strip_suffix(domain.spelling) is some(front) and (front == "" or front.ends_with("."))
}
