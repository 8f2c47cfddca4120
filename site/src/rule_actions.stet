// The buttons that retire a rule, bring it back, hand it over and use its measured figures.
import calls { Seen }
import widgets/dialog
import widgets/toasts
import ../../share/figures { Setting }
import ../../src/handover { Ownership }
import ../../src/rules { RuleVersion, ShownRule }

pub view RetireButton(rule: ShownRule) {
  live decision = calls.deciding_on(rule)

  if rule.is_retired {
    <button on.click={await Server.rules.set_retired(@decision.seen, false)}>"Restore"</button>
  } else {
    <button
      on.click={
        detail = "It leaves the tuning sheet until you restore it. Adopted plans still have it."
        if await dialog.confirm("Retire {rule.details.name}?", detail, accept: "Retire it") {
          await Server.rules.set_retired(@decision.seen, true)
        }
      }
    >
      "Retire"
    </button>
  }
}

pub view HandOverButton(rule: ShownRule) {
  live decision = calls.deciding_on(Ownership { rule_id: rule.id, owner_id: rule.owner_id })
  live engineers = Server.handover.engineers()
  var is_open = false

  <button on.click={@is_open = true}>"Hand over"</button>
  if @is_open {
    <dialog.Dialog aria-label="Hand over this rule" on.close={@is_open = false}>
      <form
        on.submit={
          await Server.handover.give(@decision.seen, form)
          @is_open = false
        }
      >
        <hgroup>
          <h2>"Hand over {rule.details.name}"</h2>
          <p>"Its figures stay as they are, and {rule.owner} can no longer change them."</p>
        </hgroup>
        <div>
          <label>
            "New engineer"
            <select name="engineer_id" required>
              <option value="">"Choose…"</option>
              for engineer in (@engineers else []) if engineer.id != rule.owner_id {
                <option value={engineer.id}>"{engineer.name} ({engineer.email})"</option>
              }
            </select>
          </label>
        </div>
        <footer>
          <button type="button" on.click={@is_open = false}>"Cancel"</button>
          <button class="primary">"Hand it over"</button>
        </footer>
      </form>
    </dialog.Dialog>
  }
}

// `setting` has the measured figures.
pub view UseMeasuredButton(seen_rule: Seen<RuleVersion>, setting: Setting) {
  live decision = calls.deciding_on(setting)

  <button
    class="small"
    aria-label="Use measured figures for {setting.name}"
    on.click={
      await Server.rules.use_measured(seen_rule, @decision.seen)
      toasts.show("“{setting.name}” now has its measured figures.", kind: :success)
    }
  >
    "Use measured figures"
  </button>
}
