import test_tabs { css }
import server/scenarios { becomes_true }
import ./main { play }
import ./scenes { Agency, after_viewings, close_request, make_offer }

test "an apartment's card and its log follow it from viewings to a lease"
    with scenarios, test_tabs {
  play(() => {
    Agency { ana, lou, id, .. } = after_viewings()
    (card, log) = (lou.open_tab("/"), ana.open_tab("/apartments/{id}"))
    expect card.texts(css(".facts span")) == ["Asking $2,000", "5 visitors"]
    expect card.texts(css(".progress > *"))
      == ["No offer", "Biggest obstacle: No pets, for 3 visitors"]

    make_offer(lou, id, 1850, ["No pets", "Old carpet"])
    ana.send(close_request(id, 1, :declined))
    expect becomes_true(
      15s,
      () => card.is_visible("Offer out, 2 to call") and log.is_visible("Final no"),
    )
    terms = "$1,850 a month · Allow pets · Replace the carpet"
    expect card.texts(css(".progress p")) == [terms]
    expect card.texts(css(".lit")) == ["2", "3"] and card.texts(css(".shuttered")) == ["1"]
    expect log.texts(css("tr:has(.status) a, .status"))
      == ["Wen", "To call", "Tom", "To call", "Priya", "Final no"]

    ana.send(close_request(id, 3, :signed))
    expect becomes_true(15s, () => card.is_visible("Leased") and log.is_visible("Signed"))
    expect card.texts(css(".lit")) == ["3"] and card.texts(css(".progress p")) == [terms]
    expect log.texts(css("tr:has(.status) a, .status")) == ["Wen", "Signed", "Priya", "Final no"]
    card.click("12 Elm Street")
    expect card.texts(css(".won strong")) == ["Visitor 3"] and not card.is_visible("Try an offer")
    expect card.texts(css(".standing > span")) == ["Final no", "Signed"]
  })
}
