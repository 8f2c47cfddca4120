// Where an engineer enters a rule and its settings. The two screens share their fields and buttons.
// Each has its own form tag and Autosave, since those have to be in the view that declares the
// draft.
import drafts
import editing { Draft }
import icons { Icon }
import router
import ../../share/figures { RuleDetails, Setting, SettingName, max_settings }
import ../../src/account
import ../../src/rules
import ./layout { Field, Shell }

const usual_names: List<SettingName> = ["Lenient", "Standard", "Strict"]

view NewRuleScreen() at "/rules/new" in Shell {
  live me = await Server.account.me()
  var draft = Draft<RuleDetails>.blank().preset((edit new) => {
    for i, name in usual_names {
      edit setting = new.settings.add()
      setting.id.set(i + 1)
      setting.name.set(name)
    }
  })

  <title>"New rule"</title>
  <main class="flow narrow">
    <h1>"New rule"</h1>
    if @me.manages {
      <p class="alert warning">"Only an engineer can add a rule."</p>
    }
    <form
      class="card"
      edits={edit @draft}
      key={1}
      on.submit={
        id = await Server.rules.add(form)
        router.push("/rules/{id}")
      }
    >
      <RuleFields rule={edit @draft}/>
      <drafts.Autosave name="rule"/>
      <RuleButtons verb="Add rule" may_save={not @me.manages} cancel_to="/rules"/>
    </form>
  </main>
}

view EditRuleScreen(id: Text) at "/rules/{id}/edit" in Shell {
  live rule = await Server.rules.one(id)
  var draft = Draft.of(@rule.details)

  <title>"Edit {@rule.details.name}"</title>
  <main class="flow narrow">
    <hgroup>
      <h1>"Edit {@rule.details.name}"</h1>
      <p>
        "New figures reach the tuning sheet at once. Adopted plans keep the ones that they had."
      </p>
    </hgroup>
    if not @rule.may_edit {
      <p class="alert warning">"Only its own engineer can change this rule."</p>
    }
    <form
      class="card"
      edits={edit @draft}
      key={@rule.id}
      on.submit={
        await Server.rules.update(@rule.id, form)
        router.push("/rules/{id}")
      }
    >
      <RuleFields rule={edit @draft}/>
      <drafts.Autosave name="rule"/>
      <RuleButtons verb="Save" may_save={@rule.may_edit} cancel_to="/rules/{id}"/>
    </form>
  </main>
}

view RuleButtons(verb: Str, may_save: Bool, cancel_to: Href) {
  <footer>
    <button
      type="button"
      on.click={
        form.reset()
        router.push(cancel_to)
      }
    >
      "Cancel"
    </button>
    <button class="primary" disabled={not may_save}>{verb}</button>
  </footer>
}

view RuleFields(edit rule: Draft<RuleDetails>) {
  <Field label="Rule name" value={edit @rule.name} required autocomplete="off"/>
  <div><label>"What it looks for" <textarea value={edit @rule.description}></textarea></label></div>
  <div class="settings">
    <hgroup>
      <h2>"Settings"</h2>
      <p>"Give what you expect of each on an ordinary day. They're put in order when you save."</p>
    </hgroup>
    <div class="setting headings" aria-hidden="true">
      <span>"Name"</span>
      <span>"Referrals"</span>
      <span>"Frauds caught"</span>
    </div>
    for i, _ in @rule.settings {
      <SettingFields
        setting={edit @rule.settings[i]}
        number={i + 1}
        is_only_one={@rule.settings.size == 1}
        on.remove={_ = @rule.settings.remove(i)}
      />
    }
    <button
      type="button"
      class="small"
      disabled={@rule.settings.size >= max_settings}
      on.click={@rule.settings.add().id.set(Random.below(1 << 50))}
    >
      <Icon name={icons.plus}/>
      "Add a setting"
    </button>
  </div>
}

view SettingFields(edit setting: Draft<Setting>, number: Int, is_only_one: Bool, on.remove) {
  <div class="setting">
    <div><input aria-label="Name of setting {number}" value={edit @setting.name} required/></div>
    <div>
      <input
        aria-label="Referrals for setting {number}"
        inputmode="numeric"
        value={edit @setting.referrals}
        required
      />
    </div>
    <div>
      <input
        aria-label="Frauds for setting {number}"
        inputmode="decimal"
        value={edit @setting.frauds}
        required
      />
    </div>
    <button
      type="button"
      class="ghost icon"
      aria-label="Remove setting {number}"
      disabled={is_only_one}
      on.click={on.remove()}
    >
      <Icon name={icons.x}/>
    </button>
  </div>
}
