// Every landlord's prices and marks. The table is private to this file, and main.stet lists the
// only code that may call the functions that read it.
import server/store
import ../share/objections { Objection }
import ../share/pricing { Price }
import ./spelling { plain }

// A key is the apartment's id and the objection's plain spelling. So a price needs no viewing to
// stay, and applies however its objection is next typed.
pub type PriceBook { rows: store.Table<(Text, Text), Price> = store.Table() }

pub PriceBook is store.Tables

pub fn PriceBook.new() -> PriceBook { PriceBook {} }

pub spec fn PriceBook.row(self, id: Str, plain_fix: Str) -> Price {
  @rows.row((id, plain_fix)) else Price {}
}

pub fn PriceBook.get(self, id: Str, fix: Str) -> Price {
  claim result == @row(id, plain(fix))

  @rows.get((id, plain(fix))) else Price {}
}

// The position of the first of these fixes that the landlord won't do.
pub fn PriceBook.find_marked(self, id: Str, fixes: [Objection]) -> Int? {
  claim every i in 0..(result else fixes.size) { not @row(id, plain(fixes[i])).wont_do }
  claim if result is some(at) { 0 <= at < fixes.size and @row(id, plain(fixes[at])).wont_do }

  fixes.map(fix => plain(fix)).find_where(fix => @rows.get((id, fix))?.wont_do == true)
}

pub fn PriceBook.set(edit self, id: Str, fix: Str, price: Price) {
  if price == Price {} {
    @rows.remove((id, plain(fix)))
  } else {
    @rows.put((id, plain(fix)), price)
  }
}

// This tells its caller nothing, so agents' mutations can use it.
pub fn PriceBook.erase(edit self, id: Str) { _ = @rows.remove_range(:under(id)) }

// ## For `State.rules` and `State.invariants`

pub fn PriceBook.has_none(self, id: Str) -> Bool { @rows.count_under(id) == 0 }

// Tests the id of each apartment whose prices or marks have changed.
pub fn PriceBook.all_changes(self, before: PriceBook, rule: fn(Text) -> Bool) -> Bool {
  @rows.all_changes(before.rows, (key, _, _) => rule(key.0))
}

// Tests each new mark's apartment id and plain spelling.
pub fn PriceBook.all_new_marks(self, before: PriceBook, rule: fn(Text, Text) -> Bool) -> Bool {
  @rows.all_changes(before.rows, (key, _, now) => now?.wont_do != true or rule(key.0, key.1))
}
