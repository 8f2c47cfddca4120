// The panel beside the sheet, which has the capacity and what the draft plan adds up to.
import editing { Draft }
import ../../share/figures { Referrals, total_frauds, total_referrals }
import ../../src/sheet { Sheet }
import ./adopt_button { AdoptButton }
import ./load_meter { LoadMeter, Spare }
import ./words

pub view Summary(sheet: Sheet, manages: Bool) {
  live planned = sheet.rules.map(rule => rule.planned)
  live referrals = total_referrals(@planned)
  live suggested = sheet.rules.map(rule => rule.suggested)

  <aside class="card stack" aria-label="Draft plan">
    <h2>"Draft plan"</h2>
    if manages {
      <CapacityForm capacity={sheet.capacity}/>
    } else if sheet.capacity is some(capacity) {
      <p class="muted">"The team can review {words.referrals(capacity)} referrals a day."</p>
    }
    <dl class="totals">
      <div>
        <dt>"Referrals a day"</dt>
        <dd>{words.referrals(@referrals)}</dd>
        <dd>
          if sheet.capacity is some(capacity) {
            <Spare referrals={@referrals} capacity={capacity}/>
          } else {
            "No capacity yet"
          }
        </dd>
      </div>
      <div>
        <dt>"Frauds caught a day"</dt>
        <dd>{words.frauds(total_frauds(@planned))}</dd>
        if @planned != @suggested {
          <dd>
            "{words.frauds_change(total_frauds(@planned) - total_frauds(@suggested))} vs. suggested"
          </dd>
        }
      </div>
    </dl>
    if sheet.capacity is some(capacity) {
      <LoadMeter referrals={@referrals} capacity={capacity}/>
      <NothingFits sheet={sheet} capacity={capacity}/>
    }
    if manages {
      <Adjustments sheet={sheet}/>
      <AdoptButton sheet={sheet}/>
    }
  </aside>
}

view CapacityForm(capacity: Referrals?) {
  var draft = Draft.of(capacity)

  <form
    class="capacity"
    edits={edit @draft}
    key={1}
    on.submit={await Server.sheet.set_capacity(form)}
  >
    <label for="capacity">"Daily capacity"</label>
    <div class="input">
      <input id="capacity" inputmode="numeric" autocomplete="off" value={edit @draft} required/>
      <span class="muted">"referrals"</span>
      <button class="small">"Set"</button>
    </div>
  </form>
}

view Adjustments(sheet: Sheet) {
  live held = sheet.rules.filter(rule => rule.reason is :held | :held_setting_removed)
  live refits = Server.sheet.set_refits.pending.last()?.args.refits else sheet.refits

  if not @held.is_empty() {
    <div class="adjustments">
      <label>
        <input
          type="checkbox"
          role="switch"
          checked={@refits}
          on.change={Server.sheet.set_refits(checked)}
        />
        "Refit the other rules"
      </label>
      <button class="link small" on.click={await Server.sheet.release(@held.map(rule => rule.id))}>
        "Release all"
      </button>
    </div>
  }
}

view NothingFits(sheet: Sheet, capacity: Int) {
  live fewest = total_referrals(sheet.rules.map(rule => rule.settings[0]))

  if @fewest > capacity {
    <p class="alert danger">
      "Even the lightest settings send {words.referrals(@fewest)} referrals a day. A plan needs more capacity, or lighter settings from the engineers."
    </p>
  }
}
