// What each letter about many things did. It stays up, on any screen, until it's dismissed.
import ../../src/bulk_letters { Remark, Report }

var undismissed: List<Report> = []

pub fn show(report: Report) { @undismissed.insert(0, report) }

pub view Reports() {
  for report in @undismissed {
    // It takes the focus, since on a phone the top of the screen may be far away.
    <aside class="report card no-print" aria-label="What was recorded" tabindex="-1" autofocus>
      <div class="row">
        <h2>"{report.count.with_noun("entry", "entries")} recorded for {report.body}"</h2>
        <a class="button ghost end" href="/letters/{Int(report.letter)}">"See the letter"</a>
        <button on.click={@undismissed.retain(other => other.letter != report.letter)}>
          "Dismiss"
        </button>
      </div>
      <Remarks
        lead="They've replied since, so their later reply is the one that counts for:"
        remarks={report.remarks.filter(remark => remark.recorded is :outdated)}
      />
      <Remarks
        lead="This replaced a different answer of the same date. If the other came later, record it again for:"
        remarks={report.remarks.filter(remark => remark.recorded is :displacing)}
      />
      <Remarks
        lead="Now claimed twice, so residents get no contact:"
        remarks={report.remarks.filter(remark => remark.is_newly_contested)}
      />
    </aside>
  }
}

view Remarks(lead: Str, remarks: List<Remark>) {
  if remarks.is_empty() { return }
  <p>{lead}</p>
  <ul>
    for remark in remarks {
      <li><a href="/things/{Int(remark.thing)}">{remark.name}</a></li>
    }
  </ul>
}
