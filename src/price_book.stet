// Every landlord's prices and marks. The table is private to this file, and main.stet lists the
// only code that may call the functions that read it.
import server/store
import ../share/pricing { Price }
import ./spelling { plain }

// A key is the apartment's id and the objection's plain spelling. So a price needs no viewing to
// stay, and applies however its objection is next typed.
pub type PriceBook { rows: store.Table<(Text, Text), Price> = store.Table() }

pub PriceBook is store.Tables

pub fn PriceBook.new() -> PriceBook { PriceBook {} }

pub fn PriceBook.get(self, id: Str, fix: Str) -> Price { @rows.get((id, plain(fix))) else Price {} }

pub fn PriceBook.set(edit self, id: Str, fix: Str, price: Price) {
  if price == Price {} {
    @rows.remove((id, plain(fix)))
  } else {
    @rows.put((id, plain(fix)), price)
  }
}

// This tells its caller nothing, so agents' mutations can use it.
pub fn PriceBook.erase(edit self, id: Str) { _ = @rows.remove_range(:under(id)) }

// ## For `State.rules` and `State.invariants`

pub fn PriceBook.has_none(self, id: Str) -> Bool { @rows.count_under(id) == 0 }

// Tests the id of each apartment whose prices or marks have changed.
pub fn PriceBook.all_changes(self, before: PriceBook, rule: fn(Text) -> Bool) -> Bool {
  @rows.all_changes(before.rows, (key, _, _) => rule(key.0))
}

// Tests each new mark's apartment id and plain spelling.
pub fn PriceBook.all_new_marks(self, before: PriceBook, rule: fn(Text, Text) -> Bool) -> Bool {
  @rows.all_changes(before.rows, (key, _, now) => now?.wont_do != true or rule(key.0, key.1))
}
