// The names of objects. One can be used again once its object is freed.
import ./names { Names }
import ./spellings { Spellings }
import ./words { printable }

// Addresses are numbered in the order that the log first names them.
pub type Address = distinct u32

const null_spellings: List<Text> = ["null", "(nil)", "0x0"]
pub const null = Address(0)

// No object has this address either, so it can stand for any owner outside the log.
pub const an_owner = Address(1)

pub inline fn is_object(named: Address) -> Bool { named > an_owner }

pub type Addresses { names: Names }

pub fn Addresses.new() -> Addresses {
  var names = Names.new()
  for spelling in null_spellings { _ = names.number(spelling) }
  Addresses { names }
}

// Every address so far is below this.
pub fn Addresses.limit(self) -> Int { @names.size() }

pub fn Addresses.number(edit self, spelling: [u8]) -> Address { address(@names.number(spelling)) }

pub fn Addresses.number_each(edit self, spellings: Spellings) -> List<Address> {
  var found = List<Address>()
  found.reserve(spellings.keys.size)
  @names.number_each(spellings, number => found.push(address(number)))
  found
}

pub fn Addresses.text(self, object: Address) -> Text { printable(@names.spelling(u32(object))) }

inline fn address(number: u32) -> Address {
  if number < null_spellings.size { null } else { Address(number) }
}
