// The chair's form for the committee's terms.
import calls { Edit }
import editing { Draft }
import form_state
import locale
import text_search
import widgets/combobox
import widgets/dialog
import widgets/toasts
import ../../src/agreement { Start, Terms }
import ./layout { Shell }
import ./wording

view SettingsScreen() at "/settings" in Shell {
  live terms = await Server.agreement.terms()
  live zone_names = await Server.agreement.zone_names()
  var draft = Draft.of(@terms)

  <title>"Settings"</title>
  <hgroup>
    <h1>"Settings"</h1>
    <p>"What your ground rules give the committee, and how it spends that."</p>
  </hgroup>
  <form class="card short-form" edits={edit @draft} key={1} on.submit={await save(form)}>
    <div>
      <label>
        "Allowance of paid hours"
        <input inputmode="numeric" value={edit @draft.allowance_hours} required/>
      </label>
      <small class="muted">"The whole committee shares these, across all sessions."</small>
    </div>
    <ZoneField names={@zone_names} zone={edit @draft.zone}/>
    <fieldset>
      <legend>"Seat an alternate"</legend>
      <label>
        <input type="radio" value="delegates_first" checked={edit @draft.preference}/>
        "Only when the delegate can't attend"
      </label>
      <label>
        <input type="radio" value="fewest_hours" checked={edit @draft.preference}/>
        "Also when that saves paid hours"
      </label>
    </fieldset>
    <div>
      <label>
        "Longest day, in hours"
        <input inputmode="numeric" placeholder="None" value={edit @draft.limits.longest_day_hours}/>
      </label>
      <small class="muted">
        "From 8 to 24, or blank for none. If a session would make someone's day longer, they're only seated with their consent."
      </small>
    </div>
    <div>
      <label>
        "Rest, in hours"
        <input inputmode="numeric" value={edit @draft.limits.rest_hours} required/>
      </label>
      <small class="muted">
        "From 4 to 12. Shifts and sessions that are closer together than this count as one day."
      </small>
    </div>
    <footer><button class="primary">"Save"</button></footer>
  </form>
}

// The server refuses for as long as the zone would start something that the chair hasn't agreed to.
fn save(change: Edit<Terms>) {
  zone = form_state.typed(change).zone
  var starts = List<Start>()
  loop {
    await Server.agreement.update(change, starts) catch refusal {
      if refusal.code != "would_start" { fail refusal }
      starts = await Server.agreement.would_start(zone)
      if starts.is_empty() or await agrees_to(zone, starts) { continue }
      return
    }

    toasts.show("The settings are saved.", kind: :success)
    return
  }
}

fn agrees_to(zone: Str, starts: [Start]) -> Bool {
  detail = """
    In that zone, these would start at once:
    {starts.map(it => "{wording.day_and_times(it.span)} ({it.standing.name})").join("\n")}

    This can't be undone, even by changing the zone back. A confirmed session stays charged, and a proposed date is no longer listed.
    """

  await dialog.confirm(
    "Change the zone to {zone}?",
    detail,
    accept: "Go ahead",
    decline: "Go back",
    is_destructive: true,
  )
}

view ZoneField(names: List<Text>, edit zone: Draft<Text>) {
  var device_zone = locale.zone_name()
  live matches = names.filter(name => text_search.contains(name, @zone.text().replace(" ", "_")))

  <div>
    <label>
      "Workplace time zone"
      <combobox.Combobox
        text={@zone.text()}
        options={@matches}
        form-part={edit @zone}
        on.input={@zone.set(value)}
        on.pick={@zone.set(value)}
      >
        view row(name) { {name} }
      </combobox.Combobox>
    </label>
    if @device_zone is some(own) and own != @zone.text() {
      <button type="button" class="link small" on.click={@zone.set(own)}>
        "Use this device's: {own}"
      </button>
    }
  </div>
}
