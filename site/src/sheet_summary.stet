// The panel beside the sheet, which has the capacity and what the draft plan adds up to.
import editing { Draft }
import ../../share/figures { Referrals, total_frauds, total_referrals }
import ../../src/sheet { Sheet }
import ./load_meter { LoadMeter, Spare }
import ./words

pub view Summary(sheet: Sheet, manages: Bool) {
  live planned = sheet.rules.map(rule => rule.suggested)
  live referrals = total_referrals(@planned)

  <aside class="card stack" aria-label="Draft plan">
    <h2>"Draft plan"</h2>
    if manages {
      <CapacityForm capacity={sheet.capacity}/>
    } else if sheet.capacity is some(capacity) {
      <p class="muted">"The team can review {words.referrals(capacity)} referrals a day."</p>
    }
    <dl class="totals">
      <div>
        <dt>"Referrals a day"</dt>
        <dd>{words.referrals(@referrals)}</dd>
        <dd>
          if sheet.capacity is some(capacity) {
            <Spare referrals={@referrals} capacity={capacity}/>
          } else {
            "No capacity yet"
          }
        </dd>
      </div>
      <div>
        <dt>"Frauds caught a day"</dt>
        <dd>{words.frauds(total_frauds(@planned))}</dd>
      </div>
    </dl>
    if sheet.capacity is some(capacity) {
      <LoadMeter referrals={@referrals} capacity={capacity}/>
      <NothingFits sheet={sheet} capacity={capacity}/>
    }
  </aside>
}

view CapacityForm(capacity: Referrals?) {
  var draft = Draft.of(capacity)

  <form
    class="capacity"
    edits={edit @draft}
    key={1}
    on.submit={await Server.sheet.set_capacity(form)}
  >
    <label for="capacity">"Daily capacity"</label>
    <div class="input">
      <input id="capacity" inputmode="numeric" autocomplete="off" value={edit @draft} required/>
      <span class="muted">"referrals"</span>
      <button class="small">"Set"</button>
    </div>
  </form>
}

view NothingFits(sheet: Sheet, capacity: Int) {
  live fewest = total_referrals(sheet.rules.map(rule => rule.settings[0]))

  if @fewest > capacity {
    <p class="alert danger">
      "Even the lightest settings send {words.referrals(@fewest)} referrals a day. A plan needs more capacity, or lighter settings from the engineers."
    </p>
  }
}
