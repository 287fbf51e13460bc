// The rows that the server saves. A form shows the message that follows each `where`.
import server/store
import ../share/money { Rent }

pub type Name = Text
  where not it.is_blank() and it.char_count() <= 100, "Enter a name of up to 100 characters."

// ## Apartments

pub type Address = Text
  where not it.is_blank() and it.char_count() <= 100, "Enter an address of up to 100 characters."

pub type Description = Text where it.char_count() <= 200, "Keep the description to 200 characters."

pub data Listing { address: Address, description: Description, asking_rent: Rent }

pub data Apartment { landlord_id: Text, listing: Listing }

pub data ApartmentIndexes { landlord: store.Index<Text> }

pub ApartmentIndexes is store.Indexes<Text, Apartment> {
  fn add_keys(edit self, _id: Text, apartment: Apartment) { @landlord.add(apartment.landlord_id) }
}
