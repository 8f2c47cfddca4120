// Where a manager uploads a file of results, and is told what became of it.
import browser
import calls { CallError }
import icons { Icon }
import locale
import uploads
import ../../src/results { Counts }

type Report = recorded(Counts) | refused(CallError)

// A failed upload is still listed when she comes back to Results, and can be tried again then. So
// its report can't belong to the view in which it was chosen.
var reports = List<(Text, Report)>()

// `uploads.send` keeps the files in order. It doesn't return while one is waiting to be tried
// again, so no file may wait here for another.
action send(file: File) {
  overlap if running

  @reports.clear()
  report = await uploads.send(file, () => await report_on(file)) else return
  @reports.push((file.name, report))
}

pub view ResultsUpload() {
  task forget_on_leaving {
    on_exit(() => @reports.clear())
    await until false
  }

  <uploads.DropZone class="card stack" on.files={for file in value { send(file) }}>
    <div class="row">
      <uploads.FileButton
        class="primary"
        accept=".csv,text/csv"
        multiple={false}
        on.files={for file in value { send(file) }}
      >
        <Icon name={icons.upload}/>
        "Upload a CSV file"
      </uploads.FileButton>
      <small class="muted">
        "Its header names Date, Rule, Referrals and Frauds, and dates are written 2027-03-02. "
        "A row replaces any result for its day and rule."
      </small>
    </div>
    <uploads.UploadList/>
    for i, (name, report) in @reports key i { <ReportNotice name={name} report={report}/> }
  </uploads.DropZone>
}

// The list of uploads has room for one message, and a refused file may have ten more.
fn report_on(file: File) -> Report {
  counts = await Server.results.upload(file) catch e {
    if e.kind is :invalid { return :refused(e) }
    fail e
  }

  :recorded(counts)
}

view ReportNotice(name: Str, report: Report) {
  match report {
    :recorded(counts) => <p class="alert success report" role="status">
      "{name}: {locale.number(counts.added)} added, {locale.number(counts.changed)} changed and {locale.number(counts.unchanged)} unchanged."
    </p>
    :refused(error) => <div class="alert danger report" role="alert">
      <div>
        <strong>"{name} was refused."</strong>
        <p>{error.message}</p>
        <ul>
          for i, fault in (error.others else []) key i { <li>{fault.message}</li> }
        </ul>
      </div>
    </div>
  }
}
