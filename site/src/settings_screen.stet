// The chair's form for the committee's terms.
import editing { Draft }
import locale
import text_search
import widgets/combobox
import widgets/toasts
import ../../src/agreement
import ./layout { Shell }

view SettingsScreen() at "/settings" in Shell {
  live terms = await Server.agreement.terms()
  live zone_names = await Server.agreement.zone_names()
  var draft = Draft.of(@terms)

  <title>"Settings"</title>
  <hgroup>
    <h1>"Settings"</h1>
    <p>"What your ground rules give the committee, and how it spends that."</p>
  </hgroup>
  <form
    class="card short-form"
    edits={edit @draft}
    key={1}
    on.submit={
      await Server.agreement.update(form)
      toasts.show("The settings are saved.", kind: :success)
    }
  >
    <div>
      <label>
        "Allowance of paid hours"
        <input inputmode="numeric" value={edit @draft.allowance_hours} required/>
      </label>
      <small class="muted">"The whole committee shares these, across all sessions."</small>
    </div>
    <ZoneField names={@zone_names} zone={edit @draft.zone}/>
    <fieldset>
      <legend>"Seat an alternate"</legend>
      <label>
        <input type="radio" value="delegates_first" checked={edit @draft.preference}/>
        "Only when the delegate can't attend"
      </label>
      <label>
        <input type="radio" value="fewest_hours" checked={edit @draft.preference}/>
        "Also when that saves paid hours"
      </label>
    </fieldset>
    <footer><button class="primary">"Save"</button></footer>
  </form>
}

view ZoneField(names: List<Text>, edit zone: Draft<Text>) {
  var device_zone = locale.zone_name()
  live matches = names.filter(name => text_search.contains(name, @zone.text().replace(" ", "_")))

  <div>
    <label>
      "Workplace time zone"
      <combobox.Combobox
        text={@zone.text()}
        options={@matches}
        form-part={edit @zone}
        on.input={@zone.set(value)}
        on.pick={@zone.set(value)}
      >
        view row(name) { {name} }
      </combobox.Combobox>
    </label>
    if @device_zone is some(own) and own != @zone.text() {
      <button type="button" class="link small" on.click={@zone.set(own)}>
        "Use this device's: {own}"
      </button>
    }
  </div>
}
