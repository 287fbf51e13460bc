// One apartment's callback list: what to offer, whom to call, and how earlier calls ended.
import avatar { Avatar }
import calls
import icons { Icon }
import locale
import widgets/dialog
import widgets/relative_time { RelativeTime }
import widgets/toasts
import ../../share/matching { Terms }
import ../../share/money { dollars }
import ../../share/reports { Report }
import ../../src/callbacks { Attempt, CallList, ClosedCall, Outcome }
import ../../src/outcomes
import ../../src/viewings { Entry }
import ./quotes
import ./wording { terms_text }

pub view WaitingCalls(list: CallList) {
  terms = list.offer.terms else return

  <p class="offer-line">
    <strong>{terms_text(terms)}</strong>
    <small>"Offered " <RelativeTime at={list.offer.saved_at} is_past={true}/></small>
  </p>
  <ul class="list waiting">
    for entry in list.waiting {
      <WaitingCall list={list} terms={terms} entry={entry}/>
    }
  </ul>
}

view WaitingCall(list: CallList, terms: Terms, entry: Entry) {
  live quote = quotes.quote(list.id, entry.number, list.offer.revision)
  live attempt = list.attempts.first_where(it => it.number == entry.number)
  live name = entry.report.name

  fn close(outcome: Outcome) {
    (question, accept, done) = match outcome {
      :signed => ("Has {@name} signed the lease?", "Record the lease", "Leased to {@name}.")
      :declined =>
        ("Is this a final no from {@name}?", "Record the no", "{@name} won't be listed again.")
    }

    detail = "The offer: {terms_text(terms)}"
    if await @quote.close(outcome, () => await dialog.confirm(question, detail, accept)) {
      toasts.show(done, kind: :success)
    }
  }

  <li>
    <Avatar name={@name} class="wide-only"/>
    <Briefing report={entry.report} agent={entry.agent} attempt={@attempt}/>
    <div class="row buttons">
      <button
        class="ghost"
        aria-label="No answer from {@name}"
        on.click={await Server.outcomes.no_answer(list.id, entry.number)}
      >
        <Icon name={icons.phone_missed}/>"No answer"
      </button>
      <button aria-label="Final no from {@name}" on.click={await close(:declined)}>
        <Icon name={icons.x}/>"Final no"
      </button>
      <button class="sign" aria-label="Signed by {@name}" on.click={await close(:signed)}>
        <Icon name={icons.key_round}/>"Signed"
      </button>
    </div>
  </li>
}

// What an agent needs in front of them during the call.
view Briefing(report: Report, agent: Str, attempt: Attempt?) {
  live raised = report.needs.objections

  <div class="briefing">
    <p class="facts">
      <strong>{report.name}</strong>
      <span>
        if link_to(report.reach) is some(link) {
          <a href={link}>{report.reach}</a>
        } else {
          "{report.reach}"
        }
      </span>
    </p>
    <p class="facts needs">
      <span>"Would pay {dollars(report.needs.limit)}"</span>
      <span>
        if @raised.is_empty() { "Had no objections" } else { "Objected to: {@raised.join(", ")}" }
      </span>
    </p>
    if not report.note.is_blank() { <p class="note">{report.note}</p> }
    <small>"Viewed {locale.date(report.viewed_on)} with {agent}"</small>
    if attempt is some(tried) {
      <small class="attempt">
        "{tried.agent} tried "
        <RelativeTime at={tried.called_at} is_past={true}/>
        ", with no answer"
      </small>
    }
  </div>
}

fn link_to(reach: Str) -> Href? {
  if reach.has('@') and not reach.trim().has(' ') { return safe_href("mailto:{reach.trim()}") }
  Href.tel(reach)
}

pub view ClosedCalls(list: CallList) {
  <ul class="list closed">
    for call in list.closed { <ClosedCallRow id={list.id} call={call}/> }
  </ul>
}

view ClosedCallRow(id: Text, call: ClosedCall) {
  live decision = calls.deciding_on(call)
  live is_signed = call.outcome is :signed

  fn reopen() {
    detail = if @is_signed {
      "Their lease will be removed, and the apartment will be vacant again."
    } else {
      "Their no will be removed, and they'll be listed whenever an offer suits them."
    }

    if await dialog.confirm(
      "Reopen {call.name}'s callback?",
      detail,
      accept: "Reopen it",
      is_destructive: true,
    ) {
      await Server.outcomes.reopen(id, @decision.seen)
    }
  }

  <li>
    <div class="briefing">
      <p>
        <strong>"{call.name} "</strong>
        <span class="badge" class.success={@is_signed}>
          if @is_signed { "Signed" } else { "Final no" }
        </span>
      </p>
      <p class="answered">{terms_text(call.terms)}</p>
      <small>"Recorded {locale.moment_date(call.closed_at)} by {call.agent}"</small>
    </div>
    <button class="ghost" aria-label="Reopen {call.name}" on.click={await reopen()}>
      "Reopen"
    </button>
  </li>
}
