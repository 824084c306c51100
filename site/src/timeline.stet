// Bars that show spans of days against a scale of whole years.
import messages
import time { Date }
import ../../share/calendar { Span }
import ../../src/terms { Stint, Summary }

table Say   | text: Literal? {
  today     | `Today`
  in_person | `Served in person`
  stand_in  | `Served by a stand-in`
  vacant    | `Nobody serving`
  rest      | `Resting`
}

Say is translated

pub table Kind | class: Literal {
  in_person    | "in-person"
  stand_in     | "stand-in"
  vacant       | "vacant"
  rest         | "rest"
}

pub data Bar { span: Span, kind: Kind }

// One mistyped year would otherwise squeeze every other bar out of sight.
const most_years_each_way = 40

// More than this wouldn't fit on a phone.
const most_labels = 7

// The whole years that take in today and each of `spans`.
pub fn scale_for(spans: [Span], today: Date) -> Span {
  earliest = spans.map(span => span.first.year).min() else today.year
  latest = spans.map(span => span.last.year).max() else today.year
  Span {
    first: Date {
      year: earliest.clamp(today.year - most_years_each_way, today.year),
      month: 1,
      day: 1,
    },
    last: Date {
      year: latest.clamp(today.year, today.year + most_years_each_way),
      month: 12,
      day: 31,
    },
  }
}

// Where a span starts on the scale and how much of it it takes, as percentages.
fn place(span: Span, scale: Span) -> (F64, F64) {
  days = time.days_between(scale.first, scale.last) + 1
  start = time.days_between(scale.first, span.first).clamp(0, days)
  end = (time.days_between(scale.first, span.last) + 1).clamp(0, days)
  (F64(start) * 100.0 / F64(days), F64(end - start) * 100.0 / F64(days))
}

// The services are drawn over the whole term, so whatever shows through is vacant.
pub fn term_bars(term: Summary) -> List<Bar> {
  var bars: List<Bar> = [Bar { span: term.span, kind: :vacant }]
  for stint in term.stints { bars.push(stint_bar(term, stint)) }
  bars
}

pub fn stint_bar(term: Summary, stint: Stint) -> Bar {
  Bar {
    span: stint.span,
    kind: if stint.server.id == term.holder.id { :in_person } else { :stand_in },
  }
}

// The words beside a track say all that it shows, so a screen reader skips it.
pub view Track(bars: [Bar], scale: Span, today: Date) {
  <div class="track" aria-hidden="true">
    for i, bar in bars key i {
      (left, width) = place(bar.span, scale)
      <span class="bar {bar.kind.class}" style.left="{left}%" style.width="{width}%"></span>
    }
    if scale.has(today) {
      <span class="today" style.left="{place(Span { first: today, last: today }, scale).0}%"></span>
    }
  </div>
}

pub view Years(scale: Span) {
  live years = List.filled_by(scale.last.year - scale.first.year + 1, i => scale.first.year + i)
  live step = @years.size.ceil_div(most_labels)

  <div class="years" aria-hidden="true">
    for group in @years.chunks(@step) key group[0] {
      // The last group may be too short for its label.
      <span style.flex-grow="{group.size}">
        if group.size == @step { "{group[0]}" }
      </span>
    }
  </div>
}

pub view Legend(kinds: [Kind]) {
  <ul class="legend">
    for kind in kinds key kind {
      <li><span class="bar {kind.class}"></span>{label(kind)}</li>
    }
    <li><span class="today"></span>{say(:today)}</li>
  </ul>
}

fn label(kind: Kind) -> Text {
  match kind {
    :in_person => say(:in_person)
    :stand_in => say(:stand_in)
    :vacant => say(:vacant)
    :rest => say(:rest)
  }
}
