// A chart with a lane for each copy, showing who has it now and who should have it next.
import ../rules/basics { Day, MemberId, last_day }
import ../rules/forecast
import ../rules/kinds { Kind }
import ../rules/opening { Opening }
import ../rules/records { Records }
import ../rules/words
import ../state
import ./links
import ./pegboard { Tag }

// A little of the past is shown, so that a loan that ends today still has a bar.
const days_behind = 3
const least_days_ahead = 7
const most_ticks = 7

// A turn that begins further off is left out, since it would squeeze the other bars to nothing.
const most_days_ahead = 366

// Only a loan that was made under a wrong date ends further off, and days are then too thin to see.
const most_days_shaded = 3 * 366

table Stage | label: Str {
  lent      | "has it"
  late      | "is late with it"
  aside     | "can have it"
  expected  | "should have it"
}

type Bar { number: Int, member: MemberId, from: Day, to: Day, stage: Stage }
type Span { first: Int, last: Int }

pub view Timeline(kind: Kind) {
  live bars = bars_for(state.records, kind)
  live span = span_of(@bars, state.today)
  live closed = closed_spans(state.records.opening, @span)

  if @bars.is_empty() { return }
  <section class="panel">
    <hgroup>
      <h2>"Who has it next"</h2>
      <p>
        "Dashed turns are a forecast, for if everyone collects at once and returns on time."
        if not @closed.is_empty() { " Shaded days are closed." }
      </p>
    </hgroup>
    <div class="scroller">
      <div class="chart">
        <div class="axis">
          for day in ticks(@span, state.today) {
            <span style.left="{@span.percent(day)}%">
              if day == state.today { <b>"Today"</b> } else { {words.date(day, "%b %-d")} }
            </span>
          }
        </div>
        for number, item in kind.stock.items {
          <Tag number={number} place={item.place}/>
          <div class="lane" data-copy="{number}">
            for days in @closed key days.first {
              <span
                class="closed"
                style.left="{@span.percent(days.first)}%"
                style.right="{100.0 - @span.percent(days.last)}%"
              ></span>
            }
            for day in ticks(@span, state.today) { <i style.left="{@span.percent(day)}%"></i> }
            if item.place is :repair(_) {
              <span class="mending">"In repair, so not counted on"</span>
            }
            for i, bar in @bars if bar.number == number key i { <BarLink bar={bar} span={@span}/> }
          </div>
        }
      </div>
    </div>
  </section>
}

view BarLink(bar: Bar, span: Span) {
  live name = words.name(state.records, bar.member)

  // A loan that's due on the day that it was made would otherwise have no width.
  left = min(bar.from, bar.to - 1)

  <a
    class="bar stage-{bar.stage.name}"
    href={links.to_member(bar.member)}
    data-tip="{@name} {bar.stage.label}: {words.date(bar.from)} to {words.date(bar.to)}"
    style.left="{span.percent(left)}%"
    style.right="{100.0 - span.percent(bar.to)}%"
  >
    {@name}
  </a>
}

fn bars_for(records: Records, kind: Kind) -> List<Bar> {
  var bars = List<Bar>()
  for number, item in kind.stock.items {
    :lent(loan) = item.place else continue
    stage: Stage = if loan.is_overdue(records.today) { :late } else { :lent }

    // A loan that was made under a wrong date may since have been given an earlier due date.
    from = if loan.since > loan.due { min(loan.due, records.today) } else { loan.since }
    bars.push(Bar { number, member: loan.member, from, to: max(loan.due, records.today), stage })
  }

  for turn in forecast.turns(kind, records.cleared_in(kind), records.opening, records.today) {
    if turn.from > records.today + most_days_ahead { continue }
    stage: Stage = if kind.stock.has_hold_for(turn.member) { :aside } else { :expected }
    bars.push(Bar { number: turn.number, member: turn.member, from: turn.from, to: turn.to, stage })
  }

  bars
}

fn span_of(bars: [Bar], today: Day) -> Span {
  latest = bars.map(bar => bar.to).max() else today
  least = min(today + least_days_ahead, last_day + 1)
  Span { first: today - days_behind, last: max(latest, least) }
}

// Each run of closed days, from the start of its first to the start of the day after.
fn closed_spans(opening: Opening, within: Span) -> List<Span> {
  var found = List<Span>()
  for number in within.first..min(within.last, within.first + most_days_shaded) {
    day = Day.of(number) else continue
    if opening.is_open(day) or found.last() is some(run) and day < run.last { continue }
    found.push(Span { first: day, last: min(opening.next_open(day), within.last) })
  }

  found
}

fn Span.percent(self, day: Int) -> F64 { 100.0 * F64(max(day - @first, 0)) / F64(@last - @first) }

fn ticks(span: Span, today: Day) -> List<Day> {
  step = (span.last - today).ceil_div(most_ticks)
  List.filled_by((span.last - today).ceil_div(step), i => today + i * step)
}
