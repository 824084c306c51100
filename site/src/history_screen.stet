// Every term that has begun, with who was named and who served, and the corrections.
import fields
import icons { Icon }
import locale
import messages
import time { Date }
import extra/data_table { DataTable, FilterOption }
import ../../src/account
import ../../src/corrections
import ../../src/history
import ../../src/terms { Summary }
import ../../src/town
import ./common { Heading }
import ./layout { Shell }
import ./naming_forms { BookDialog }
import ./term_list { Credit }

table Say                              | text: Literal? {
  title                                | `History`
  lead                                 | `The credit goes to whoever was named, and the rest period to whoever served.`
  copy_from_book                       | `Copy from the book`
  post                                 | `Post`
  term                                 | `Term`
  named                                | `Named`
  served                               | `Served`
  credit                               | `Credit`
  nobody                               | `Nobody`
  stand_in                             | `Stand-in`
  from_book                            | `From the book`
  empty                                | `No term has begun yet.`
  corrections                          | `Corrections`
  term_struck                          | `The term was struck out.`
  service_struck(name: Text)           | `The service of {name} was struck out.`
  part_struck(name: Text, days: Text)  | `The service of {name} for {days} was struck out.`
  cut_short(name: Text, last: Date)    | `The last day for {name} was changed to {last, date, medium}.`
  moved(from: Date, to: Date)          | `The term''s last day was moved from {from, date, medium} to {to, date, medium}.`
  unlinked(name: Text)                 | `The account of {name} was unlinked.`
  person_renamed(from: Text, to: Text) | `The name of {from} was changed to {to}.`
  post_renamed(from: Text, to: Text)   | `The name of the post {from} was changed to {to}.`
}

Say is translated

// The table searches and sorts by these fields.
data Row { id: Text, post: Text, first: Date, holder: Text, servers: Text }

Row is fields.Fields

fn Row.new(term: Summary) -> Row {
  servers = term.stints.map(stint => stint.server.name).join(", ")
  Row { id: term.id, post: term.post, first: term.span.first, holder: term.holder.name, servers }
}

view HistoryScreen() at "/history" in Shell {
  live me = await Server.account.me()
  live begun = await Server.history.all_terms()
  live made = await Server.corrections.list()
  live start_day = await Server.town.start_day()
  var is_copying = false

  <Heading title={say(:title)} lead={say(:lead)}>
    if @me.is_secretary {
      <button on.click={@is_copying = true}>
        <Icon name={icons.book_open}/>{say(:copy_from_book)}
      </button>
    }
  </Heading>
  <HistoryTable summaries={@begun}/>
  if not @made.is_empty() {
    <section class="corrections">
      <h2>{say(:corrections)}</h2>
      <ul class="list">
        for correction in @made { <CorrectionRow correction={correction}/> }
      </ul>
    </section>
  }

  // A town that has no start day yet would get today.
  if @is_copying {
    <BookDialog start_day={@start_day else @me.today} on.close={@is_copying = false}/>
  }
}

view HistoryTable(summaries: [Summary]) {
  live by_id = Map.of(summaries, term => (term.id, copy term))
  live columns = [
    data_table.column("post", say(:post), filter: true),
    data_table.column("first", say(:term)),
    data_table.column("holder", say(:named)),
    data_table.column("servers", say(:served)),
    data_table.column("credit", say(:credit), has_data: false),
  ]
  live table = data_table.table(
    summaries.map(term => Row(term)),
    row => row.id,
    @columns,
    default_sort: "-first",
  )

  <DataTable table={@table} label={say(:title)} empty={say(:empty)}>
    view cell(row, field) {
      term = @by_id.get(row.id) else return
      match field {
        "post" => <a class="row-link" href="/terms/{row.id}">{row.post}</a>
        "first" => "{common.span_text(term.span)}"
        "holder" => "{row.holder}"
        "servers" => <Servers term={term}/>
        else => <Credit term={term}/>
      }
    }
  </DataTable>
}

view Servers(term: Summary) {
  if term.stints.is_empty() { <span class="muted">{say(:nobody)}</span> }
  for stint in term.stints {
    <div class="server">
      <span>{stint.server.name}</span>
      if stint.server.id != term.holder.id {
        " " <span class="badge primary">{say(:stand_in)}</span>
      }
      if stint.basis is :from_book { " " <small class="muted">{say(:from_book)}</small> }
      if stint.span != term.span {
        " " <small class="muted">{common.span_text(stint.span)}</small>
      }
    </div>
  }
}

view CorrectionRow(correction: corrections.ListRow) {
  <li>
    <div>
      match correction.entry {
        :of_term(made) => <TermCorrectionLines correction={made}/>
        :amendment(what) => <p class="reason">{amendment_text(what)}</p>
      }
      <small>"{correction.author}, {locale.date(correction.day)}"</small>
    </div>
  </li>
}

view TermCorrectionLines(correction: corrections.ShownCorrection) {
  live what = match correction.change {
    :term_struck => say(:term_struck)
    :service_struck(name) => say(:service_struck(name))
    :part_struck(name, days) => say(:part_struck(name, common.span_text(days)))
    :cut_short(name, last) => say(:cut_short(name, last))
    :moved(from, to) => say(:moved(from, to))
  }

  <strong>"{correction.post} · {correction.holder} · {common.span_text(correction.span)}"</strong>
  <p class="reason">"{@what} “{correction.reason}”"</p>
}

fn amendment_text(what: corrections.AmendmentKind) -> Text {
  match what {
    :unlinked(name) => say(:unlinked(name))
    :person_renamed(from, to) => say(:person_renamed(from, to))
    :post_renamed(from, to) => say(:post_renamed(from, to))
  }
}
