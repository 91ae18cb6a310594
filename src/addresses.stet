// A server's IP address, in one spelling, so that a retired server can't be missed under another.
import addr

pub type Address { spelling: Text }
pub Address is Equal, Ordered

pub Address is Shown {
  fn text(self) -> Text { @spelling }
}

pub Address is FromText {
  misfit = "must be an IPv4 or IPv6 address"

  // ::ffff:192.0.2.1 reaches the same server as 192.0.2.1.
  fn read(text: Str) -> Address? { Address { spelling: "{(try addr.parse(text)).unmapped()}" } }
}

pub fn Address.is_in(self, networks: [addr.Net]) -> Bool {
  parsed = addr.parse(@spelling) else panic("an Address is made from one that was parsed")
  networks.any(network => network.contains(parsed))
}
