// Where a manager uploads files of results, and is told what became of each.
import browser
import calls { CallError }
import icons { Icon }
import locale
import uploads
import ../../src/results { Counts }

type Fate = recorded(Counts) | refused(CallError) | canceled
data Report { key number: Int, name: Text, fate: Fate }

// A failed upload is still listed when she comes back to Results, and can be tried again then. So
// its report can't belong to the view in which it was chosen.
var reports = List<Report>()
var last_number = 0

// `uploads.send` keeps the files in order. It doesn't return while one is waiting to be tried
// again, so no file may wait here for another.
action send(file: File) {
  overlap if running

  var was_tried = false
  fate = await uploads.send(file, () => {
    was_tried = true
    await fate_of(file)
  })

  // It failed, and the list of uploads has told her so.
  if fate is none and was_tried { return }
  @last_number += 1
  @reports.push(Report { number: @last_number, name: file.name, fate: fate else :canceled })
}

// The list of uploads has room for one message, and a refused file may have ten more.
fn fate_of(file: File) -> Fate {
  counts = await Server.results.upload(file) catch e {
    if e.kind is not :invalid { fail e }
    return if e.code == "write_canceled" { :canceled } else { :refused(e) }
  }

  :recorded(counts)
}

pub view ResultsUpload() {
  task forget_on_leaving {
    on_exit(() => @reports.clear())
    await until false
  }

  <uploads.DropZone class="card stack" on.files={for file in value { send(file) }}>
    <div class="row">
      <uploads.FileButton
        class="primary"
        accept=".csv,text/csv"
        multiple={false}
        on.files={for file in value { send(file) }}
      >
        <Icon name={icons.upload}/>
        "Upload a CSV file"
      </uploads.FileButton>
      <small class="muted">
        "Its header names Date, Rule, Referrals and Frauds, and dates are written 2027-03-02. "
        "A row replaces any result for its day and rule."
      </small>
    </div>
    <uploads.UploadList/>
    for entry in uploads.queue if entry.stage is not :failed(_, _) {
      <ClearEarlierReports name={entry.name}/>
    }
    <div class="reports stack">
      for report in @reports { <ReportNotice report={report}/> }
    </div>
  </uploads.DropZone>
}

// This draws nothing. It's a view so that its task runs whenever a file starts on its way, even by
// "Try again", for which the list of uploads has no event.
view ClearEarlierReports(name: Str) {
  task clear { @reports.retain(report => report.name != name) }
}

view ReportNotice(report: Report) {
  <div
    class="alert report"
    class.success={report.fate is :recorded(_)}
    class.danger={report.fate is :refused(_)}
    role={if report.fate is :refused(_) { "alert" } else { "status" }}
  >
    <div>
      match report.fate {
        :recorded(counts) => "{report.name}: {describe(counts)}."
        :canceled => "{report.name} was canceled, and wasn't recorded."
        :refused(error) => {
          <strong>"{report.name} was refused."</strong>
          <p>{error.message}</p>
          <ul>
            for i, fault in (error.others else []) key i { <li>{fault.message}</li> }
          </ul>
        }
      }
    </div>
    <button
      class="ghost icon small"
      aria-label="Dismiss {report.name}"
      on.click={@reports.retain(other => other.number != report.number)}
    >
      <Icon name={icons.x}/>
    </button>
  </div>
}

fn describe(counts: Counts) -> Text {
  "{locale.number(counts.added)} added, {locale.number(counts.changed)} changed and {locale.number(counts.unchanged)} unchanged"
}
