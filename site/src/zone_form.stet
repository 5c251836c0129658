// Where a lead chooses the team's time zone.
import locale
import text_search
import widgets/combobox { Option, SearchableSelect }
import ../../src/team

const max_suggestions = 30

fn option_for(zone: Str) -> Option { Option { value: zone, label: zone.replace("_", " ") } }

pub view ZoneForm(zone: Str) {
  var typed = ""
  live zones = Server.team.zones()
  live matches = @zones.map(names => matching(names, @typed))

  // allow(unchecked-edit): The zone is the only field, and it follows what's saved.
  <form class="row" on.submit={await Server.team.set_zone(form)}>
    <div>
      <SearchableSelect
        name="zone"
        aria-label="Team time zone"
        options={@matches}
        initial={option_for(zone)}
        key={zone}
        on.search={@typed = value}
      />
    </div>
    <button>"Save time zone"</button>
    if locale.zone_name() is some(own) and own != zone {
      <button type="button" class="ghost" on.click={await Server.team.set_zone(own)}>
        "Use mine ({option_for(own).label})"
      </button>
    }
  </form>
}

fn matching(zones: [Text], typed: Str) -> List<Option> {
  wanted = typed.replace("_", " ")
  var found = zones.map(zone => option_for(zone))
  found.retain(option => text_search.contains(option.label, wanted))
  found.sort_by(option => option.label != wanted)  // so that "GMT" isn't cut off by "Etc/GMT+1"
  found.truncate(max_suggestions)

  // A name that's typed in full only counts as a choice if it's spelled as its label is.
  if typed.has('_') {
    found.map(option => Option { ..option, label: option.value })
  } else {
    found
  }
}
