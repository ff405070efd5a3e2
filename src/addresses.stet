// The names of objects. One can be used again once its object is freed.
import ./names { Found, Names }
import ./spellings { Spellings }
import ./words { printable }

// Addresses are numbered in the order that the log first names them.
pub type Address = distinct u32

const null_spellings: List<Text> = ["null", "(nil)", "0x0"]
pub const null = Address(0)

// No object has this address either, so it can stand for any owner outside the log.
pub const an_owner = Address(1)

pub inline fn is_object(named: Address) -> Bool { named > an_owner }

// The parsers look addresses up, and only the replay adds them, so that it does so in the log's
// order.
pub locked port Addresses = AddressTable { number, find_each, number_each, text }

default Addresses = AddressTable.new()

pub type AddressTable { names: Names }

pub fn AddressTable.new() -> AddressTable {
  var names = Names.new()
  for spelling in null_spellings { _ = names.number(spelling) }
  AddressTable { names }
}

pub fn AddressTable.number(edit self, spelling: [u8]) -> Address {
  address(@names.number(spelling))
}

pub fn AddressTable.find_each(self, spellings: Spellings) -> Found { @names.find_each(spellings) }

pub fn AddressTable.number_each(edit self, spellings: Spellings) -> List<u32> {
  @names.number_each(spellings)
}

pub fn AddressTable.text(self, object: Address) -> Text { printable(@names.spelling(u32(object))) }

pub fn addresses_of(found: Found) -> List<Address> {
  added = if found.missing.keys.is_empty() { [] } else { Addresses.number_each(found.missing) }
  found.complete(added, address)
}

// As `addresses_of`, for just one of the names.
pub fn address_at(found: Found, at: Size) -> Address {
  if found.number(at) is some(known) {
    address(known)
  } else {
    Addresses.number(found.missing_word(at))
  }
}

inline fn address(number: u32) -> Address {
  if number < null_spellings.size { null } else { Address(number) }
}
