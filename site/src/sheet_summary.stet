// The panel beside the sheet, which has the capacity and what the draft plan adds up to.
import editing { Draft }
import ../../share/figures { Referrals, Totals }
import ../../src/ranking { Ranking }
import ../../src/sheet { Sheet }
import ./adopt_button { AdoptButton }
import ./curve { Curve }
import ./load_meter { LoadMeter, Spare }
import ./measured_figures { MeasuredTotals }
import ./words

pub view Summary(sheet: Sheet, ranking: Ranking, manages: Bool) {
  live planned = Totals(sheet.rules.map(rule => rule.planned))
  live suggested = Totals(sheet.rules.map(rule => rule.suggested))

  <aside class="card stack" aria-label="Draft plan">
    <h2>"Draft plan"</h2>
    if manages {
      <CapacityForm capacity={sheet.capacity}/>
    } else if sheet.capacity is some(capacity) {
      <p class="muted">"The team can review {words.referrals(capacity)} referrals a day."</p>
    }
    <DraftTotals planned={@planned} suggested={@suggested} capacity={sheet.capacity}/>
    if sheet.capacity is some(capacity) {
      <LoadMeter referrals={@planned.referrals} capacity={capacity}/>
      if ranking.start.referrals > capacity { <NothingFits fewest={ranking.start.referrals}/> }
    }
    if sheet.review.value.measured_totals is some(totals) {
      <MeasuredTotals totals={totals} capacity={sheet.capacity}/>
    }
    <Curve ranking={ranking} draft={@planned} capacity={sheet.capacity}/>
    if manages {
      <Adjustments sheet={sheet}/>
      <AdoptButton review={sheet.review.value}/>
    }
  </aside>
}

view DraftTotals(planned: Totals, suggested: Totals, capacity: Int?) {
  <dl class="totals">
    <div>
      <dt>"Referrals a day"</dt>
      <dd>{words.referrals(planned.referrals)}</dd>
      <dd>
        if capacity is some(limit) {
          <Spare referrals={planned.referrals} capacity={limit}/>
        } else {
          "No capacity yet"
        }
      </dd>
    </div>
    <div>
      <dt>"Frauds caught a day"</dt>
      <dd>{words.frauds(planned.frauds)}</dd>
      if planned != suggested {
        <dd>"{words.frauds_change(planned.frauds - suggested.frauds)} vs. suggested"</dd>
      }
    </div>
  </dl>
}

view CapacityForm(capacity: Referrals?) {
  var draft = Draft.of(capacity)

  <form
    class="capacity"
    edits={edit @draft}
    key={1}
    on.submit={await Server.sheet.set_capacity(form)}
  >
    <label for="capacity">"Daily capacity"</label>
    <div class="input">
      <input id="capacity" inputmode="numeric" autocomplete="off" value={edit @draft} required/>
      <span class="muted">"referrals"</span>
      <button class="small">"Set"</button>
    </div>
  </form>
}

view Adjustments(sheet: Sheet) {
  live shows_a_hold = sheet.rules.any(rule => rule.reason is :held | :held_setting_removed)
  live refits = Server.sheet.set_refits.pending.last()?.args.refits else sheet.refits

  if @shows_a_hold {
    <div class="adjustments">
      <label>
        <input
          type="checkbox"
          role="switch"
          checked={@refits}
          on.change={Server.sheet.set_refits(checked)}
        />
        "Refit the other rules"
      </label>
      <button class="link small" on.click={await Server.sheet.release(sheet.held_ids)}>
        "Release all"
      </button>
    </div>
  }
}

view NothingFits(fewest: Int) {
  <p class="alert danger">
    "Even the lightest settings send {words.referrals(fewest)} referrals a day. "
    "A plan needs more capacity, or lighter settings from the engineers."
  </p>
}
