// The buttons with which a manager enters, corrects and removes results by hand.
import calls
import editing { Draft }
import icons { Icon }
import locale
import router
import text_search
import time { Date }
import widgets/combobox { Option }
import widgets/dialog
import widgets/toasts
import ../../share/figures { Entry, Outcome }
import ../../src/days { DayRule, ShownDay }
import ../../src/results
import ../../src/rules
import ./layout { Field }

pub view EnterButton(date: Date? = none) {
  var is_open = false

  <button on.click={@is_open = true}><Icon name={icons.plus}/>"Enter a result"</button>
  if @is_open { <EnterDialog date={date} on.close={@is_open = false}/> }
}

// The day and the rule are only defaults.
pub view EnterDialog(date: Date?, rule: DayRule? = none, on.close) {
  var typed = ""
  live all_rules = Server.rules.list()
  live matches = @all_rules.map(listed => {
    options = listed.map(it => Option { value: it.id, label: it.details.name })
    options.filter(it => text_search.contains(it.label, @typed))
  })

  <dialog.Dialog aria-label="Enter a result" on.close={on.close()}>
    // allow(unchecked-edit): it only adds, and is refused if there's a result to replace.
    <form
      on.submit={
        await Server.results.enter(form)
        toasts.show("The result was recorded.", kind: :success)
        await on.close()
      }
    >
      <h2>"Enter a result"</h2>
      <Field
        label="Day (UTC)"
        name="date"
        type="date"
        value={date.map(it => "{it}") else ""}
        required
      />
      <div>
        <label>
          "Rule"
          <combobox.SearchableSelect
            name="rule_id"
            options={@matches}
            initial={rule.map(it => Option { value: it.id, label: it.name })}
            on.search={@typed = value}
            style.width="100%"
            required
          />
        </label>
      </div>
      <Field label="Referrals" name="referrals" inputmode="numeric" autocomplete="off" required/>
      <Field label="Frauds" name="frauds" inputmode="numeric" autocomplete="off" required/>
      <footer>
        <button type="button" on.click={on.close()}>"Cancel"</button>
        <button class="primary">"Record"</button>
      </footer>
    </form>
  </dialog.Dialog>
}

pub view CorrectDialog(date: Date, rule: DayRule, outcome: Outcome, on.close) {
  var draft = Draft.of(outcome)

  <dialog.Dialog aria-label="Correct a result" on.close={on.close()}>
    <form
      edits={edit @draft}
      key={rule.id}
      on.submit={
        await Server.results.correct(date, rule.id, form)
        await on.close()
      }
    >
      <h2>"{rule.name} on {locale.date(date)}"</h2>
      <div>
        <label>
          "Referrals" <input inputmode="numeric" value={edit @draft.referrals} required/>
        </label>
      </div>
      <div>
        <label>"Frauds" <input inputmode="numeric" value={edit @draft.frauds} required/></label>
      </div>
      <footer>
        <button type="button" on.click={on.close()}>"Cancel"</button>
        <button class="primary">"Save"</button>
      </footer>
    </form>
  </dialog.Dialog>
}

// Removing a day's only result removes the day, and so its page.
pub view RemoveButton(entry: Entry, name: Str, is_only_one: Bool) {
  live decision = calls.deciding_on(entry)

  <button
    class="small ghost"
    aria-label="Remove {name}"
    on.click={
      question = "Remove the result for {name} on {locale.date(entry.date)}?"
      if await dialog.confirm(question, accept: "Remove it", is_destructive: true) {
        await Server.results.remove(@decision.seen)
        if is_only_one { router.replace("/results") }
      }
    }
  >
    "Remove"
  </button>
}

pub view RemoveDayButton(day: ShownDay) {
  live decision = calls.deciding_on(day)

  <button
    on.click={
      question = "Remove every result for {locale.date(day.summary.date)}?"
      if await dialog.confirm(question, accept: "Remove them", is_destructive: true) {
        await Server.results.remove_day(@decision.seen)
        router.replace("/results")
      }
    }
  >
    "Remove day"
  </button>
}
