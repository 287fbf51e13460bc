// A window for each visitor, which is lit if the terms win them, and shuttered if they've said no.
import ../../share/matching { Terms }
import ../../src/overviews { Overview }
import ./standings { standing_of }

// It repeats the words beside it, so screen readers skip it. With `shrinks_to_fit`, it never takes
// more room than five columns and seven rows do at full size.
pub view Windows(apartment: Overview, terms: Terms?, shrinks_to_fit: Bool = false) {
  live columns = columns_for(apartment.visitors.size)

  <div
    class="windows"
    class.shrunk={shrinks_to_fit and @columns > 5}
    style.--columns={@columns}
    aria-hidden="true"
  >
    for visitor in apartment.visitors {
      standing = standing_of(visitor, apartment.lease, terms)
      <span class="window" class.lit={standing.is_won()} class.shuttered={standing is :said_no}>
        "{visitor.number}"
      </span>
    }
  </div>
}

// The fewest columns, from five up, that need no more than seven rows for every five of them.
fn columns_for(count: Int) -> Int {
  var columns = 5
  while count.ceil_div(columns) * 5 > columns * 7 { columns += 1 }
  columns
}

expect [0, 35, 36, 200, 10_000].map(count => columns_for(count)) == [5, 5, 6, 13, 85]
