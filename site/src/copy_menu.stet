// The menu from which a landlord copies another of their apartments' prices and marks.
import locale
import widgets/menus
import widgets/toasts
import ../../share/objections { Objection }
import ../../src/copying { Source }
import ./layout { Description }
import ./wording { fixes_text }

// `on.mark` hears of each fix that the copy has marked.
pub view CopyMenu(id: Text, on.mark: Objection) {
  live sources = Server.copying.sources(id)

  action copy_from(source: Source) {
    queue if running

    copied = await Server.copying.copy_prices(id, source.id)
    added = copied.added.by_fix
    if added.is_empty() {
      toasts.show("Nothing to copy from {source.address}.")
    } else {
      count = added.size.with_noun("fix", "fixes")
      toasts.show("Copied {count} from {source.address}.", kind: :success)
    }

    if not copied.left_unmarked.is_empty() {
      fixes = fixes_text(copied.left_unmarked)
      warning = "“Won't do” wasn't copied for what's in the offer that's out: {fixes}"
      toasts.show(warning, kind: :warning, duration: 15s)
    }

    for (fix, price) in added {
      if price.wont_do { await on.mark(fix) }
    }
  }

  if @sources is some(others) and not others.is_empty() {
    <menus.Menu class="link">
      view label() { "Copy prices from…" }
      for source in others {
        <menus.MenuItem on.click={copy_from(source)}>
          <span class="two-lines">
            <span class="address">{source.address}</span>
            <Description text={source.description}/>
            if source.leased_at is some(at) { <small>"Leased on {locale.moment_date(at)}"</small> }
          </span>
        </menus.MenuItem>
      }
    </menus.Menu>
  }
}
